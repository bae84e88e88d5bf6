// A dream in words.
import ../rules/dream { Figment }
import ../rules/motifs { Motif }
import ../rules/words { show }

pub view Verse(figments: [Figment]) {
  <ul class="verse">
    for place, figment in figments key place {
      <li>"{show(figment.worry)} became " <b>{figment.noun}</b> ", {doing(figment.motif)}."</li>
    }
  </ul>
}

table doing(motif: Motif) -> Str {
  :moon    => "silvering everything below"
  :star    => "winking slowly overhead"
  :sun     => "warming the back of your neck"
  :cloud   => "drifting nowhere in particular"
  :rain    => "settling softly on the clover"
  :snow    => "falling without a sound"
  :kite    => "tugging at no string at all"
  :bird    => "taking the long way home"
  :moth    => "dusted with moonlight"
  :bee     => "wandering from bloom to bloom"
  :music   => "playing in another room"
  :bell    => "ringing a long way off"
  :heart   => "arriving just in time"
  :feather => "coming to rest on everything"
  :leaf    => "turning over on the breeze"
  :fish    => "swimming through the warm air"
  :whale   => "singing low among the clouds"
  :hill    => "rolling on for ever"
  :tree    => "rustling your name"
  :pine    => "smelling of winter holidays"
  :flower  => "opening in the dark"
  :grass   => "cool under your bare feet"
  :wheat   => "still warm from the afternoon"
  :pond    => "holding the sky quite still"
  :sea     => "breathing in and out"
  :boat    => "bound for nowhere much"
  :shell   => "remembering the sea"
  :tent    => "lit from the inside"
  :house   => "with the light left on for you"
  :mill    => "turning in no hurry"
  :nest    => "tucked out of the wind"
  :cat     => "curled up in the warmest spot"
  :dog     => "very glad to see you"
  :sheep   => "waiting to be counted"
  :rabbit  => "nibbling the edge of the night"
  :deer    => "stepping softly closer"
  :bear    => "saving you a seat"
  :fox     => "keeping a kind secret"
  :mouse   => "tiptoeing off to bed"
  :owl     => "keeping watch so you needn't"
  :swan    => "gliding by without a ripple"
  :frog    => "thinking of nothing"
  :snail   => "exactly on time"
  :lamp    => "burning low and gold"
  :tea     => "still warm to the touch"
  :soup    => "steaming on the sill"
  :cake    => "made for no occasion"
  :bread   => "fresh from the oven"
  :jar     => "full of last summer"
  :fruit   => "ripe and within reach"
  :book    => "where all ends well"
  :pillow  => "as deep as a snowdrift"
  :sock    => "warm from the radiator"
  :bath    => "smelling of lavender"
  :gift    => "with your name on the tag"
}
