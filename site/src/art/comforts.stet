// Pictures of the comforts of home.
import ./shapes { Drawing }

pub const lamp: Drawing = [
  :fill(:blue, "M46 50h8v12c22 10 18 26 10 34H36c-8-8-12-24 10-34z"),
  :fill(:gold, "M33 10h34l17 44H16z"),
  :line(:orange, 2, "M41 12l-6 40M59 12l6 40M72 55v13"),
  :line(:sky, 3, "M39 76q-3 6-1 11"),
]

pub const tea: Drawing = [
  :oval(:cream, 48, 91, 42, 5),
  :line(:sky, 6, "M74 56c24-4 20 24-6 22"),
  :fill(:sky, "M16 48h62q0 42-31 42T16 48z"),
  :oval(:brown, 47, 49, 29, 4),
  :fill(:white, "M47 78c-20-12-7-22 0-14 7-8 20 2 0 14z"),
  :line(:white, 3, "M38 36q-7-7 0-13t0-13M56 36q-7-7 0-13"),
]

pub const soup: Drawing = [
  :line(:cream, 5, "M62 56l26-28"),
  :oval(:gold, 50, 56, 40, 8),
  :fill(:red, "M8 56q42 12 84 0 0 26-24 34v6H32v-6Q8 82 8 56z"),
  :line(:cream, 4, "M28 73h0M43 77h0M57 77h0M72 73h0"),
  :line(:white, 3, "M34 40q-7-7 0-13t0-13M52 38q-7-7 0-13"),
]

pub const cake: Drawing = [
  :oval(:white, 50, 92, 46, 5),
  :fill(:tan, "M16 52h68v38H16z"),
  :line(:red, 4, "M18 77h64"),
  :fill(
    :pink,
    "M14 58q-2-20 16-20h40q18 0 16 20-6 12-12 2-8 14-16 0-8 12-16 0-8 14-16 0-6 10-12-2z",
  ),
  :oval(:white, 50, 38, 13, 6),
  :disc(:red, 50, 28, 7),
  :line(:green, 2, "M50 22q1-8 8-10"),
]

pub const bread: Drawing = [
  :oval(:cream, 50, 91, 48, 5),
  :fill(:tan, "M6 78c0-42 88-42 88 0q0 13-14 13H20Q6 91 6 78z"),
  :line(:cream, 5, "M32 58l-5 12M52 55l-5 14M71 58l-5 12"),
  :line(:white, 3, "M40 36q-7-7 0-13M60 36q-7-7 0-13"),
]

pub const jar: Drawing = [
  :fill(:orange, "M30 34h40q10 6 10 18v34q0 10-10 10H30q-10 0-10-10V52q0-12 10-18z"),
  :fill(:red, "M28 18h44l10 24-16-5-16 6-16-6-16 5z"),
  :line(:cream, 3, "M26 30h48"),
  :oval(:cream, 50, 68, 19, 15),
  :fill(:red, "M50 77c-20-12-7-22 0-14 7-8 20 2 0 14z"),
]

pub const fruit: Drawing = [
  :line(:brown, 4, "M50 38q0-16-6-22"),
  :fill(:green, "M51 28q4-20 26-16-4 20-26 16z"),
  :fill(:red, "M50 36C4 14 2 92 40 96l10-2 10 2c38-4 36-82-10-60z"),
  :line(:pink, 4, "M25 58q0-10 8-13"),
]

pub const book: Drawing = [
  :fill(:plum, "M2 52h96v40H58q-8 6-16 0H2z"),
  :fill(:white, "M50 50Q30 36 8 44v42q24-6 42 4z"),
  :fill(:cream, "M50 50q20-14 42-6v42q-24-6-42 4z"),
  :line(:lilac, 2, "M16 55q14-3 26 4M16 65q14-3 26 4M16 75q14-3 26 4"),
  :line(:tan, 2, "M84 55q-14-3-26 4M84 65q-14-3-26 4"),
  :fill(:gold, "M50 8l4 10 10 4-10 4-4 10-4-10-10-4 10-4z"),
  :line(:gold, 4, "M26 28h0M74 24h0"),
]

pub const pillow: Drawing = [
  :fill(:white, "M6 50q44 8 88 0-8 22 0 46-44-6-88 0 8-24 0-46z"),
  :line(:sky, 3, "M22 56q3 17 0 34M78 56q-3 17 0 34"),
  :line(:plum, 2, "M36 70q4 4 8 0M56 70q4 4 8 0"),
  :oval(:pink, 50, 80, 3, 4),
  :line(:gold, 3, "M44 30h10L44 42h10M64 12h15L64 30h15"),
]

pub const sock: Drawing = [
  :fill(:red, "M44 18h34v46q0 12-10 18L40 95C16 100 8 76 26 68l18-10z"),
  :fill(:cream, "M41 6h40v16H41zM26 68C8 76 16 100 40 95q0-18-14-27z"),
  :line(:pink, 4, "M46 34h30M46 47h30"),
  :fill(:cream, "M78 60q2 16-12 23-10-18 12-23z"),
]

pub const bath: Drawing = [
  :disc(:white, 28, 52, 13),
  :disc(:white, 48, 46, 16),
  :disc(:white, 68, 52, 12),
  :line(:gold, 5, "M26 86l-4 8M74 86l4 8M88 56V32q-2-10-12-4"),
  :fill(:sky, "M8 58h84q0 30-24 30H32Q8 88 8 58z"),
  :line(:blue, 6, "M6 58h88"),
  :disc(:pink, 30, 24, 6),
  :disc(:lilac, 52, 14, 5),
]

pub const gift: Drawing = [
  :fill(:plum, "M18 50h64v46H18z"),
  :fill(:lilac, "M12 38h76v16H12z"),
  :fill(:gold, "M44 38h12v58H44z"),
  :line(:gold, 5, "M50 36C20 38 26 2 50 36c24-34 30 2 0 0"),
]

pub const sleeper: Drawing = [
  :line(:tan, 5, "M14 32v42M88 46v28"),
  :oval(:white, 28, 54, 13, 7),
  :disc(:tan, 31, 45, 9),
  :fill(:red, "M22 48q-6-10-16-6 10-20 31-5z"),
  :disc(:white, 6, 43, 3),
  :line(:ink, 1, "M31 44q2 2 4 0"),
  :fill(:blue, "M17 58h18q4-16 22-12 12 4 20 1 9 0 9 21H17z"),
  :line(:sky, 4, "M37 57q1-7 6-10"),
  :line(:gold, 3, "M53 54h0M64 60h0M76 55h0M45 63h0"),
  :fill(
    :white,
    "M12 86a9 9 0 0 1 4-17q10-6 20 0 14-8 26 0 12-6 22 0a9 9 0 0 1 4 17q-12 6-22 2-16 8-32 0-10 4-22-2z",
  ),
  :line(:white, 2, "M43 25h6l-6 7h6M54 12h9l-9 10h9"),
]
