// Pictures of places, and of what grows there.
import ./shapes { Drawing }

pub const hill: Drawing = [
  :fill(:forest, "M30 94Q72-22 100 94z"),
  :fill(:green, "M0 94Q32-4 74 94z"),
  :fill(:mint, "M18 96q44-58 82 0z"),
  :line(:brown, 2, "M34 47v-9M72 38v-7"),
  :disc(:mint, 34, 34, 7),
  :disc(:green, 72, 27, 6),
  :line(:white, 3, "M52 84h0M66 78h0M76 87h0"),
]

pub const tree: Drawing = [
  :fill(:brown, "M44 56h12l3 40H41z"),
  :disc(:forest, 28, 48, 20),
  :disc(:forest, 72, 48, 20),
  :disc(:green, 50, 32, 27),
  :disc(:green, 48, 52, 17),
  :line(:mint, 3, "M34 26q4-10 14-11M66 52q6 4 11-2M22 50q4 5 10 3"),
]

pub const pine: Drawing = [
  :fill(:brown, "M44 80h12v16H44z"),
  :fill(:forest, "M50 36l36 47H14z"),
  :fill(:green, "M50 20l28 41H22z"),
  :fill(:mint, "M50 4l19 33H31z"),
]

pub const flower: Drawing = [
  :line(:green, 4, "M50 96V50"),
  :fill(:green, "M50 88Q26 88 22 68q24 0 28 20M50 80q22 0 28-18-24-2-28 18"),
  :disc(:red, 50, 17, 13),
  :disc(:red, 68, 30, 13),
  :disc(:red, 61, 49, 13),
  :disc(:red, 39, 49, 13),
  :disc(:red, 32, 30, 13),
  :disc(:pink, 50, 35, 16),
  :disc(:gold, 50, 35, 7),
]

pub const grass: Drawing = [
  :fill(:forest, "M24 96Q24 56 6 40q28 12 32 56zM62 96q4-46 32-58-18 22-18 58z"),
  :fill(:green, "M36 96q4-48-10-76 26 24 24 76zM50 96q0-54 22-82-10 42-8 82z"),
  :fill(:mint, "M44 96q-2-40 6-62 6 26 6 62zM10 96q10-20 26-8 14-14 28 0 16-12 26 8z"),
]

pub const wheat: Drawing = [
  :line(:tan, 3, "M50 96V40M58 96L30 46M42 96l28-50"),
  :fill(
    :gold,
    "M50 4q18 24 0 46-18-22 0-46M14 16q26 12 22 40-26-12-22-40M86 16Q60 28 64 56q26-12 22-40",
  ),
  :line(:tan, 2, "M44 22l6 6 6-6M44 33l6 6 6-6M19 26l14 25M81 26L67 51"),
  :line(:red, 5, "M44 80h12"),
]

pub const pond: Drawing = [
  :oval(:blue, 50, 80, 48, 16),
  :line(:sky, 2, "M20 80h14M36 89h18M44 72h12"),
  :oval(:green, 70, 82, 13, 5),
  :fill(:pink, "M70 81q-12-2-11-11l7 3 4-9 4 9 7-3q1 9-11 11"),
  :line(:green, 2, "M16 74V40M25 70l3-38M20 73q-2-14-14-20"),
  :line(:tan, 6, "M16 40v10M28 32l-1 11"),
]

pub const sea: Drawing = [
  :fill(:blue, "M2 96C14 76 14 28 54 28q26 0 30 24C58 40 52 84 98 82v14z"),
  :fill(:white, "M26 44c16-28 60-20 58 12q-8 0-9-7-9 3-12-5-8 4-13-3-7 6-12 1-6 5-12 2z"),
  :line(:sky, 3, "M24 86q6-22 16-30M42 88q0-12 6-22"),
]

pub const boat: Drawing = [
  :line(:brown, 3, "M50 76V8"),
  :fill(:white, "M46 14v54H12z"),
  :fill(:cream, "M54 20q28 20 30 48H54z"),
  :fill(:gold, "M51 5l17 5-17 6z"),
  :fill(:red, "M8 73h84L78 92H22z"),
  :line(:sky, 4, "M4 93q8-6 15 0t16 0 15 0 16 0 15 0 15 0"),
]

pub const shell: Drawing = [
  :fill(:pink, "M36 90L8 56q-2-18 14-18 2-16 18-12 10-12 20 0 16-4 18 12 16 0 14 18L64 90z"),
  :line(:red, 2, "M42 84L24 42M47 82l-6-52M53 82l6-52M58 84l18-42"),
  :oval(:cream, 50, 89, 28, 7),
  :disc(:white, 50, 77, 11),
]

pub const tent: Drawing = [
  :line(:cream, 2, "M50 24V8"),
  :fill(:gold, "M51 7l15 5-15 5z"),
  :fill(:red, "M50 20Q30 66 2 95h96Q70 66 50 20z"),
  :fill(:gold, "M50 44Q44 76 30 95h40Q56 76 50 44z"),
  :fill(:cream, "M50 44Q40 72 24 80l6 15q14-19 20-51 6 32 20 51l6-15Q60 72 50 44z"),
]

pub const house: Drawing = [
  :fill(:brown, "M66 22h10v24H66z"),
  :fill(:cream, "M18 52h64v44H18z"),
  :fill(:red, "M50 18l44 40H6z"),
  :fill(:brown, "M28 96V74a8 8 0 0 1 17 0v22z"),
  :fill(:orange, "M55 66h18v17H55z"),
  :line(:gold, 2, "M64 67v15M56 74h16"),
  :disc(:gold, 50, 43, 5),
  :line(:lilac, 3, "M71 16q-4-5 3-7t4-6"),
]

pub const mill: Drawing = [
  :fill(:cream, "M38 42h24l10 54H28z"),
  :fill(:red, "M34 44q16-34 32 0z"),
  :fill(:brown, "M44 96V84a6 6 0 0 1 12 0v12z"),
  :fill(
    :white,
    "M46 34L22 10l-9 9 24 24zM54 34l24-24-9-9-24 24zM54 42l24 24 9-9-24-24zM46 42L22 66l9 9 24-24z",
  ),
  :line(:brown, 3, "M22 10l56 56M78 10L22 66"),
  :disc(:brown, 50, 38, 5),
]

pub const nest: Drawing = [
  :oval(:sky, 34, 60, 11, 15),
  :oval(:sky, 66, 60, 11, 15),
  :oval(:white, 50, 55, 12, 17),
  :fill(:brown, "M8 64h84q-2 32-42 32T8 64z"),
  :line(:tan, 3, "M5 64q44 10 90-1M14 75q30 10 56 2M36 88q28 2 48-12"),
]
