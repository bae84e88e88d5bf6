// What the pictures are made of. Each is a list of shapes in a square of 100, back to front.

pub table Paint | color: Literal {
  ink           | "#2c2550"
  white         | "#fffaf0"
  cream         | "#f3e2c0"
  gold          | "#ffd470"
  orange        | "#f0985a"
  red           | "#e2666c"
  pink          | "#f7b0c2"
  lilac         | "#c9bcf2"
  plum          | "#8d6cc4"
  sky           | "#a9dcf2"
  blue          | "#5b9bdc"
  mint          | "#a9e2ae"
  green         | "#62b585"
  forest        | "#3b8c74"
  tan           | "#dba872"
  brown         | "#94624c"
}

pub type Shape =
  | fill(paint: Paint, path: Text)
  | line(paint: Paint, width: Int, path: Text)
  | disc(paint: Paint, x: Int, y: Int, radius: Int)
  | oval(paint: Paint, x: Int, y: Int, across: Int, down: Int)

pub type Drawing = List<Shape>
