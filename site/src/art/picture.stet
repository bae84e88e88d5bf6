// Draws the picture of a gentle word.
import ../rules/motifs { Motif }
import ./sky
import ./outdoors
import ./animals
import ./comforts
import ./shapes { Drawing }

// A picture by itself, for use in HTML.
pub view Picture(motif: Motif, ...svg) {
  <svg viewBox="0 0 100 100" aria-hidden="true" data-motif={motif.name} ...>
    <Shapes drawing={drawing_of(motif)}/>
  </svg>
}

pub view Shapes(drawing: Drawing) {
  <g stroke-linecap="round" stroke-linejoin="round">
    for i, shape in drawing key i {
      match shape {
        :fill(paint, path) => <path d={path} fill={paint.color}/>
        :line(paint, width, path) => <path
          d={path}
          fill="none"
          stroke={paint.color}
          stroke-width={width}
        />
        :disc(paint, x, y, radius) => <circle cx={x} cy={y} r={radius} fill={paint.color}/>
        :oval(paint, x, y, across, down) => <ellipse
          cx={x}
          cy={y}
          rx={across}
          ry={down}
          fill={paint.color}
        />
      }
    }
  </g>
}

pub table drawing_of(motif: Motif) -> Drawing {
  :moon    => sky.moon
  :star    => sky.star
  :sun     => sky.sun
  :cloud   => sky.cloud
  :rain    => sky.rain
  :snow    => sky.snow
  :kite    => sky.kite
  :bird    => sky.bird
  :moth    => sky.moth
  :bee     => sky.bee
  :music   => sky.music
  :bell    => sky.bell
  :heart   => sky.heart
  :feather => sky.feather
  :leaf    => sky.leaf
  :fish    => sky.fish
  :whale   => sky.whale
  :hill    => outdoors.hill
  :tree    => outdoors.tree
  :pine    => outdoors.pine
  :flower  => outdoors.flower
  :grass   => outdoors.grass
  :wheat   => outdoors.wheat
  :pond    => outdoors.pond
  :sea     => outdoors.sea
  :boat    => outdoors.boat
  :shell   => outdoors.shell
  :tent    => outdoors.tent
  :house   => outdoors.house
  :mill    => outdoors.mill
  :nest    => outdoors.nest
  :cat     => animals.cat
  :dog     => animals.dog
  :sheep   => animals.sheep
  :rabbit  => animals.rabbit
  :deer    => animals.deer
  :bear    => animals.bear
  :fox     => animals.fox
  :mouse   => animals.mouse
  :owl     => animals.owl
  :swan    => animals.swan
  :frog    => animals.frog
  :snail   => animals.snail
  :lamp    => comforts.lamp
  :tea     => comforts.tea
  :soup    => comforts.soup
  :cake    => comforts.cake
  :bread   => comforts.bread
  :jar     => comforts.jar
  :fruit   => comforts.fruit
  :book    => comforts.book
  :pillow  => comforts.pillow
  :sock    => comforts.sock
  :bath    => comforts.bath
  :gift    => comforts.gift
}
