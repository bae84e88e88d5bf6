.bed {
  position: relative;
  width: min(100%, 62rem);
  margin-inline: auto;
}

svg {
  display: block;
  width: 100%;
  overflow: visible;
}

.quilt {
  position: relative;
  display: flex;
  flex-direction: column;
  align-items: center;
  gap: .6rem;
  padding: .7rem .5rem clamp(.75rem, 14vh - 6.5rem, 4rem);
  border-radius: 7vw 7vw 0 0;
  background:
    linear-gradient(#34497f, #34497f00 35%, #1b2450cc),
    repeating-conic-gradient(from 45deg, #ffffff0c 0 25%, transparent 0 50%) center top / 7rem 7rem,
    #34497f;
}

/* With no controls on it, the quilt is still about as long, so the bed stays where it is. */
.quilt:empty::before { content: ""; height: 16.6rem }

@media (max-width: 640px) and (max-height: 799px), (max-height: 500px) {
  .quilt { gap: .15rem; padding: .2rem .5rem; border-radius: 1.5rem 1.5rem 0 0 }
  .quilt:empty::before { height: 16rem }
}

@media (max-height: 500px) and (orientation: landscape) {
  .bed { align-self: end }
}
