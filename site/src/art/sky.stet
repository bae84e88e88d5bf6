// Pictures of the things that float in a dream's sky.
import ./shapes { Drawing }

pub const moon: Drawing = [
  :fill(:gold, "M52 8a42 42 0 1 0 38 58A35 35 0 0 1 52 8z"),
  :line(:brown, 2, "M22 52q5 5 10 0M33 70q6 4 11 0"),
  :disc(:orange, 23, 62, 4),
  :fill(:white, "M74 22l3 8 8 3-8 3-3 8-3-8-8-3 8-3z"),
]

pub const star: Drawing = [
  :fill(:gold, "M50 12l12 25 27 4-20 19 5 27-24-13-24 13 5-27-20-19 27-4z"),
  :line(:gold, 8, "M50 12l12 25 27 4-20 19 5 27-24-13-24 13 5-27-20-19 27-4z"),
  :line(:brown, 2, "M37 50q4 4 8 0M55 50q4 4 8 0M46 60q4 3 8 0"),
]

pub const sun: Drawing = [
  :line(:orange, 5, "M50 5v10M50 85v10M5 50h10M85 50h10M18 18l7 7M75 75l7 7M18 82l7-7M75 25l7-7"),
  :disc(:gold, 50, 50, 28),
  :line(:brown, 2, "M36 47q4 4 8 0M56 47q4 4 8 0M44 59q6 5 12 0"),
  :disc(:orange, 34, 56, 3),
  :disc(:orange, 66, 56, 3),
]

pub const cloud: Drawing = [
  :fill(:lilac, "M24 80a19 19 0 0 1 0-38h54a19 19 0 0 1 0 38z"),
  :fill(:white, "M22 74a17 17 0 0 1 0-34 25 25 0 0 1 48-4 19 19 0 1 1 6 38z"),
  :line(:plum, 2, "M35 55q4 4 8 0M55 55q4 4 8 0"),
  :disc(:pink, 30, 62, 3),
  :disc(:pink, 68, 62, 3),
]

pub const rain: Drawing = [
  :fill(:white, "M24 54a15 15 0 0 1 0-30 25 22 0 0 1 46-2 16 16 0 1 1 6 32z"),
  :fill(:sky, "M28 60c12 18-12 18 0 0M50 70c18 28-18 28 0 0M72 60c14 22-14 22 0 0"),
  :line(:plum, 2, "M36 37q4 4 8 0M54 37q4 4 8 0"),
]

pub const snow: Drawing = [
  :line(:white, 5, "M50 8v84M14 29l72 42M14 71l72-42"),
  :line(
    :sky,
    4,
    "M39 14l11 11 11-11M39 86l11-11 11 11M13 42l15-5-4-15M87 58l-15 5 4 15M13 58l15 5-4 15M87 42l-15-5 4-15",
  ),
  :disc(:sky, 50, 50, 8),
]

pub const kite: Drawing = [
  :line(:cream, 2, "M42 68q-2 18-16 14T6 94"),
  :fill(:red, "M68 4L32 24l10 44 44-28z"),
  :fill(:gold, "M68 4L32 24l25 8zM42 68l44-28-29-8z"),
  :fill(:pink, "M30 72l14 14v-9l-12 4zM12 80l10 11 2-8-12 5z"),
]

pub const bird: Drawing = [
  :fill(:sky, "M50 52Q52 24 68 10q8 24-2 44z"),
  :fill(:white, "M4 60q30 2 58-14c4-18 28-16 26 2C84 76 56 84 30 74l-18 8z"),
  :fill(:lilac, "M58 62Q22 62 18 18q36 6 40 44z"),
  :fill(:orange, "M87 40l11 5-11 4z"),
  :disc(:ink, 78, 43, 2),
]

pub const moth: Drawing = [
  :fill(:lilac, "M50 50Q14 50 18 78q20 16 32-18 12 34 32 18 4-28-32-28z"),
  :fill(:cream, "M50 44Q26 14 4 26q0 36 46 30 46 6 46-30-22-12-46 18z"),
  :disc(:orange, 24, 39, 6),
  :disc(:orange, 76, 39, 6),
  :oval(:brown, 50, 54, 5, 18),
  :line(:tan, 2, "M48 37q-2-14-10-18M52 37q2-14 10-18"),
]

pub const bee: Drawing = [
  :oval(:sky, 38, 28, 11, 18),
  :oval(:white, 55, 28, 10, 16),
  :fill(:ink, "M18 54L6 60l12 5z"),
  :oval(:gold, 52, 60, 36, 24),
  :line(:brown, 8, "M34 43q-5 17 0 34M52 40q-5 20 0 40"),
  :disc(:ink, 74, 55, 3),
  :line(:ink, 2, "M72 66q5 3 9-1M74 40q2-11 10-12"),
]

pub const music: Drawing = [
  :line(:gold, 5, "M36 74V24l42-12v52"),
  :fill(:gold, "M36 24l42-12v16L36 40z"),
  :oval(:pink, 25, 76, 14, 11),
  :oval(:sky, 67, 66, 14, 11),
  :line(:white, 4, "M14 36h0M92 42h0M54 90h0"),
]

pub const bell: Drawing = [
  :disc(:orange, 50, 82, 10),
  :fill(:gold, "M12 78c16-14 8-58 38-58s22 44 38 58z"),
  :line(:orange, 5, "M13 78h74"),
  :line(:white, 3, "M34 56q0-18 9-25"),
  :fill(:red, "M50 18L30 6v22zM50 18L70 6v22z"),
  :disc(:pink, 50, 17, 5),
]

pub const heart: Drawing = [
  :fill(:red, "M50 90C-14 46 18-8 50 28c32-36 64 18 0 62z"),
  :line(:pink, 4, "M21 38q0-12 11-13"),
  :line(:ink, 2, "M35 50q4 4 8 0M57 50q4 4 8 0M46 60q4 3 8 0"),
]

pub const feather: Drawing = [
  :fill(:white, "M24 76C16 40 50 10 88 8q0 18-8 32l-14 4 10 4q-6 10-14 16l-14 1 7 5q-14 8-31 6z"),
  :line(:lilac, 3, "M12 92Q40 52 72 24"),
  :line(:lilac, 2, "M38 58V44M50 45l1-14"),
]

pub const leaf: Drawing = [
  :fill(:green, "M22 78C2 36 44 12 88 10c2 48-22 84-66 68z"),
  :line(:mint, 3, "M10 92l60-62M34 67V46M34 67h22M50 51V34M50 51h18"),
]

pub const fish: Drawing = [
  :fill(:red, "M32 52L4 30q8 22 0 44zM40 34q10-22 28-4zM46 70q6 16 18 2z"),
  :oval(:orange, 58, 52, 34, 23),
  :line(:gold, 3, "M42 44q-6 8 0 16M54 40q-8 12 0 24"),
  :disc(:ink, 77, 48, 3),
  :disc(:sky, 92, 28, 4),
  :disc(:sky, 84, 13, 5),
]

pub const whale: Drawing = [
  :fill(
    :blue,
    "M96 62c0-34-50-38-62-8-6 10-14 6-14-6l10-14-13 4L2 32l8 16c0 26 18 36 48 36 24 0 38-6 38-22z",
  ),
  :fill(:sky, "M28 78q32-10 67-9-5 15-37 15-20 0-30-6z"),
  :line(:ink, 2, "M68 56q5 5 10 0"),
  :line(:sky, 3, "M66 30q0-20-12-16M66 30q0-22 12-18"),
]
