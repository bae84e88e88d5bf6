// Pictures of animals, most of them asleep.
import ./shapes { Drawing }

pub const cat: Drawing = [
  :oval(:orange, 58, 73, 36, 23),
  :fill(:orange, "M10 62l2-26 17 12 17-12 4 26z"),
  :oval(:orange, 30, 68, 23, 20),
  :fill(:pink, "M15 51l1-8 6 5zM44 51l-1-8-6 5z"),
  :line(:brown, 3, "M60 52l-2 9M72 54l-4 9M83 60l-6 7"),
  :line(:cream, 9, "M90 80q-4 14-38 11"),
  :line(:ink, 2, "M16 66q4 4 8 0M35 66q4 4 8 0M25 76q3 2 5-2 2 4 5 2"),
]

pub const dog: Drawing = [
  :line(:tan, 7, "M70 88q20-4 17-24"),
  :oval(:tan, 50, 76, 24, 20),
  :oval(:cream, 50, 80, 11, 15),
  :disc(:tan, 50, 38, 25),
  :line(:red, 4, "M36 61q14 7 28 0"),
  :fill(:brown, "M34 16C10 14 8 56 20 56s12-24 14-40M66 16c24-2 26 40 14 40S68 32 66 16"),
  :oval(:cream, 50, 48, 13, 10),
  :oval(:pink, 50, 56, 4, 5),
  :oval(:ink, 50, 44, 5, 4),
  :line(:ink, 2, "M37 35q4-5 8 0M55 35q4-5 8 0"),
  :line(:cream, 8, "M32 92h6M62 92h6"),
]

pub const sheep: Drawing = [
  :line(:brown, 6, "M40 78v15M72 78v15"),
  :fill(
    :white,
    "M30 42a13 13 0 0 1 22-8 14 14 0 0 1 25 3 13 13 0 0 1 12 22 13 13 0 0 1-13 20 14 14 0 0 1-22 2 14 14 0 0 1-24-8z",
  ),
  :line(:brown, 7, "M4 50l10-4M44 50l-10-4"),
  :oval(:brown, 24, 54, 13, 17),
  :oval(:white, 24, 38, 12, 7),
  :line(:cream, 2, "M15 54q3 3 6 0M27 54q3 3 6 0"),
  :disc(:pink, 24, 64, 2),
]

pub const rabbit: Drawing = [
  :disc(:white, 86, 82, 9),
  :oval(:cream, 58, 74, 28, 22),
  :oval(:cream, 24, 26, 7, 22),
  :oval(:cream, 41, 27, 7, 22),
  :oval(:pink, 24, 26, 3, 15),
  :oval(:pink, 41, 27, 3, 15),
  :oval(:cream, 31, 58, 20, 17),
  :line(:ink, 2, "M19 56q3 4 7 0M35 56q3 4 7 0"),
  :disc(:red, 30, 64, 2),
  :line(:white, 8, "M30 92h8M56 92h14"),
]

pub const deer: Drawing = [
  :line(:tan, 5, "M38 70v24M47 72v22M72 72v22M80 68v26"),
  :disc(:white, 86, 56, 5),
  :oval(:tan, 59, 64, 27, 14),
  :line(:tan, 14, "M40 60L32 38"),
  :line(:cream, 3, "M26 22L20 4M23 13l-10-3M36 22l6-18M39 13l10-3"),
  :fill(:brown, "M22 32Q6 32 6 20q14 0 16 12M40 32q16 0 16-12-14 0-16 12"),
  :oval(:tan, 31, 33, 13, 14),
  :line(:ink, 2, "M22 32q3 3 6 0M34 32q3 3 6 0"),
  :disc(:ink, 31, 42, 3),
  :line(:white, 4, "M54 57h0M64 60h0M72 56h0"),
]

pub const bear: Drawing = [
  :disc(:brown, 29, 17, 10),
  :disc(:brown, 71, 17, 10),
  :disc(:tan, 29, 17, 5),
  :disc(:tan, 71, 17, 5),
  :line(:brown, 14, "M20 70l14-8h32l14 8"),
  :oval(:brown, 50, 73, 24, 22),
  :oval(:tan, 50, 77, 13, 14),
  :oval(:brown, 50, 35, 25, 23),
  :oval(:tan, 50, 43, 11, 9),
  :oval(:ink, 50, 40, 4, 3),
  :line(:ink, 5, "M39 31h0M61 31h0"),
  :disc(:tan, 26, 87, 9),
  :disc(:tan, 74, 87, 9),
  :fill(:red, "M38 54l24 12V54L38 66z"),
]

pub const fox: Drawing = [
  :fill(:orange, "M56 95q42 2 38-50Q68 52 56 95z"),
  :fill(:white, "M94 45q-12 3-20 14l20 7z"),
  :fill(:orange, "M18 96q2-44 22-44t24 44z"),
  :fill(:white, "M29 60h22L40 88z"),
  :fill(:orange, "M12 8l20 16h16L68 8l4 36-32 20L8 44z"),
  :fill(:white, "M8 44q24-4 32 16 8-20 32-16L40 66z"),
  :fill(:brown, "M16 17l10 9-11 5zM64 17l-10 9 11 5z"),
  :line(:ink, 2, "M24 39q4 4 8 0M48 39q4 4 8 0"),
  :disc(:ink, 40, 62, 4),
]

pub const mouse: Drawing = [
  :line(:pink, 3, "M80 90q20-4 12-22t2-20"),
  :fill(:lilac, "M8 88q20-34 46-34t30 40H18z"),
  :disc(:lilac, 40, 52, 16),
  :disc(:pink, 40, 52, 10),
  :disc(:pink, 8, 88, 4),
  :line(:ink, 2, "M22 79q4 4 8 0"),
  :line(:pink, 4, "M30 95h7M64 95h7"),
]

pub const owl: Drawing = [
  :line(:brown, 5, "M8 93h84"),
  :fill(:tan, "M22 10l18 10h20l18-10v48q0 34-28 34T22 58z"),
  :fill(:brown, "M22 48Q6 72 28 86q10-22-6-38M78 48q16 24-6 38-10-22 6-38"),
  :disc(:white, 37, 39, 13),
  :disc(:white, 63, 39, 13),
  :disc(:ink, 38, 39, 5),
  :disc(:ink, 62, 39, 5),
  :fill(:orange, "M45 48h10l-5 11z"),
  :line(:cream, 2, "M40 68q3 4 6 0M54 68q3 4 6 0M47 77q3 4 6 0"),
  :line(:gold, 4, "M39 92h5M56 92h5"),
]

pub const swan: Drawing = [
  :oval(:blue, 50, 88, 48, 8),
  :fill(:white, "M22 66q30 2 70-16-2 40-42 40-32 0-28-24z"),
  :line(:white, 12, "M28 72C20 54 48 42 40 26q-6-9-15-1"),
  :fill(:orange, "M20 21L6 32l18-1z"),
  :disc(:ink, 29, 22, 2),
  :line(:lilac, 3, "M46 72q18 10 32-8"),
]

pub const frog: Drawing = [
  :oval(:forest, 50, 90, 46, 7),
  :oval(:green, 22, 80, 12, 11),
  :oval(:green, 78, 80, 12, 11),
  :oval(:green, 50, 68, 30, 24),
  :oval(:mint, 50, 80, 17, 12),
  :disc(:green, 34, 44, 12),
  :disc(:green, 66, 44, 12),
  :disc(:white, 34, 43, 7),
  :disc(:white, 66, 43, 7),
  :line(:ink, 6, "M35 43h0M65 43h0"),
  :line(:ink, 2, "M38 60q12 9 24 0"),
]

pub const snail: Drawing = [
  :fill(:cream, "M6 58c0-14 22-14 22 0v22l70 15H24Q6 95 6 58z"),
  :line(:cream, 3, "M12 50L8 34M22 50l4-16"),
  :disc(:plum, 56, 60, 29),
  :line(:pink, 4, "M56 60a4 4 0 0 1 8 0 9 9 0 0 1-18 0 14 14 0 0 1 28 0 19 19 0 0 1-19 19"),
  :line(:ink, 2, "M12 60v1M22 60v1M14 67q3 3 6 0"),
]
