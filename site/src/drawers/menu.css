nav { display: flex }

@media (max-width: 860px) {
  span { display: none }
  nav :global(.quiet) { padding-inline: .45rem; font-size: 1.05rem }
}
