// The fourteen nights that were picked by hand. Each is checked as the page is built.
import ./night { Night }
import ./words { spell_all, spell_mutters }

pub data Chapter { title: Text, caption: Text, night: Night }

pub const chapters: List<Chapter> = [
  chapter(
    "BILLS DEBT DRIP",
    "DT IE BN PE",
    "The usual three",
    "Swap one letter for another, in every worry at once. A worry that turns gentle wanders off.",
  ),
  chapter(
    "LATE TASK",
    "TK KE",
    "Due tomorrow",
    "A word that has left can't hear you, so the order of your mutters matters.",
  ),
  chapter(
    "MEMO DESK",
    "EU MP OS",
    "Still at the office",
    "Nonsense is often on the way to somewhere nice.",
  ),
  chapter(
    "MOLD RATS DRAIN",
    "LO RO AB DR",
    "Something in the cellar",
    "Look for a swap that helps two of them at once.",
  ),
  chapter(
    "GALE FLOOD MUD HEAT",
    "DG FB GT HB TM",
    "The forecast",
    "You had to check it one more time.",
  ),
  chapter(
    "RASH COUGH GOUT",
    "GS HE CH RE TP",
    "Never look up your symptoms",
    "It's probably nothing. It's probably three nothings.",
  ),
  chapter(
    "WASP LICE RATS SLUG MITES",
    "LR MK RO AI UN",
    "Was that an itch?",
    "There are more of them tonight, but they're small.",
  ),
  chapter(
    "THUD DARK BUMP GHOST",
    "BC HO UA DL TE",
    "What was that?",
    "Old houses make noises. This one was built last year.",
  ),
  chapter(
    "TEST EXAM ESSAY",
    "SN EB NO XE AK YS",
    "Back at school",
    "Sometimes a letter has to step aside before it can go where it belongs.",
  ),
  chapter(
    "SNUB RUDE SHAME LIES",
    "AI BW DS LP UO SC",
    "That thing you said",
    "It was eleven years ago, and nobody else remembers.",
  ),
  chapter(
    "TAX LOAN COST DUES",
    "SR TN NF AO UE",
    "The end of the month",
    "Every mutter has to pay for itself.",
  ),
  chapter(
    "LATE LOST GATE BAGS",
    "GE TK KS AE LM",
    "The early flight",
    "You've set three alarms, and you trust none of them.",
  ),
  chapter(
    "CRASH LAG PING SCAM LOCK",
    "HL LS CG GE SB EY",
    "Put the phone down",
    "They followed you out of the screen.",
  ),
  chapter(
    "TIME DOOM FATE FEAR END",
    "FB MD DN NG EH",
    "Four in the morning",
    "Even the big ones are only made of letters.",
  ),
]

fn chapter(worries: Str, solution: Str, title: Str, caption: Str) -> Chapter {
  night =
    Night.checked(spell_all(worries), spell_mutters(solution)) else panic("{worries} isn't cleared")
  Chapter { title, caption, night }
}
