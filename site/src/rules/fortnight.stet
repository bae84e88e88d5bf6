// The fourteen nights that were picked by hand.
import ./night { Night }
import ./words { spell_all, spell_mutters }

pub data Chapter { key number: Int, title: Text, caption: Text, worries: Text, solution: Text }

pub fn Chapter.night(self) -> Night {
  checked = Night.checked(spell_all(@worries), spell_mutters(@solution))
  checked else panic("the solution doesn't clear {@worries}")
}

pub const chapters: List<Chapter> = [
  Chapter {
    number: 1,
    title: "The usual three",
    caption: "Swap one letter for another, in every worry at once. A worry that turns gentle wanders off.",
    worries: "BILLS DEBT DRIP",
    solution: "DT IE BN PE",
  },
  Chapter {
    number: 2,
    title: "Due tomorrow",
    caption: "A word that has left can't hear you, so the order of your mutters matters.",
    worries: "LATE TASK",
    solution: "TK KE",
  },
  Chapter {
    number: 3,
    title: "Still at the office",
    caption: "Nonsense is often on the way to somewhere nice.",
    worries: "MEMO DESK",
    solution: "EU MP OS",
  },
  Chapter {
    number: 4,
    title: "Something in the cellar",
    caption: "Look for a swap that helps two of them at once.",
    worries: "MOLD RATS DRAIN",
    solution: "LO RO AB DR",
  },
  Chapter {
    number: 5,
    title: "The forecast",
    caption: "You had to check it one more time.",
    worries: "GALE FLOOD MUD HEAT",
    solution: "DG FB GT HB TM",
  },
  Chapter {
    number: 6,
    title: "Never look up your symptoms",
    caption: "It's probably nothing. It's probably three nothings.",
    worries: "RASH COUGH GOUT",
    solution: "GS HE CH RE TP",
  },
  Chapter {
    number: 7,
    title: "Was that an itch?",
    caption: "There are more of them tonight, but they're small.",
    worries: "WASP LICE RATS SLUG MITES",
    solution: "LR MK RO AI UN",
  },
  Chapter {
    number: 8,
    title: "What was that?",
    caption: "Old houses make noises. This one was built last year.",
    worries: "THUD DARK BUMP GHOST",
    solution: "BC HO UA DL TE",
  },
  Chapter {
    number: 9,
    title: "Back at school",
    caption: "A letter can do one favor on its way to doing another.",
    worries: "TEST EXAM ESSAY",
    solution: "SN EB NO XE AK YS",
  },
  Chapter {
    number: 10,
    title: "That thing you said",
    caption: "It was eleven years ago, and nobody else remembers.",
    worries: "SNUB RUDE SHAME LIES",
    solution: "AI BW DS LP UO SC",
  },
  Chapter {
    number: 11,
    title: "The end of the month",
    caption: "Every mutter has to pay for itself.",
    worries: "TAX LOAN COST DUES",
    solution: "SR TN NF AO UE",
  },
  Chapter {
    number: 12,
    title: "The early flight",
    caption: "You've set three alarms, and you trust none of them.",
    worries: "LATE LOST GATE BAGS",
    solution: "GE TK KS AE LM",
  },
  Chapter {
    number: 13,
    title: "Put the phone down",
    caption: "They followed you out of the screen.",
    worries: "CRASH LAG PING SCAM LOCK",
    solution: "HL LS CG GE SB EY",
  },
  Chapter {
    number: 14,
    title: "Four in the morning",
    caption: "Even the big ones are only made of letters.",
    worries: "TIME DOOM FATE FEAR END",
    solution: "FB MD DN NG EH",
  },
]
