// The built-in list of gentle words, grouped by the picture that stands for them in a dream.
// Each word is written as a dream tells it, with its article if it takes one.
// Saved dreams rest on this table, so a new word also needs a new edition, in editions.stet.

pub table Motif | nouns: Str {
  moon          | "the moon, moons, a beam, a halo, the night, dusk"
  star          | "a star, stars, a wish, a comet, a gleam, a spark"
  sun           | "the sun, dawn, noon, a ray, rays, the day, light"
  cloud         | "a cloud, mist, haze, a puff, fluff, air, the sky, a wisp, a dream"
  rain          | "rain, dew"
  snow          | "snow, a flake, frost"
  kite          | "a kite, kites"
  bird          | "a bird, birds, a dove, doves, a lark, a wren, a robin, a jay"
  moth          | "a moth, moths, wings"
  bee           | "a bee, bees, a hum, a buzz"
  music         | "a song, songs, a tune, tunes, music, a waltz, notes, jazz"
  bell          | "a bell, bells, a chime, a peal"
  heart         | "love, a hug, hugs, a kiss, a heart, joy, hope, bliss"
  feather       | "down, a quill, a plume, a hush, calm, peace, ease"
  leaf          | "a leaf, mint, sage, herbs, ivy, basil, thyme"
  fish          | "a fish, koi, a carp, a trout"
  whale         | "a whale"
  hill          | "a hill, hills, a dale, a vale, a glen, a dell, a moor, a field"
  tree          | "a tree, trees, an oak, oaks, an elm, a grove, a park, a maple"
  pine          | "a pine, pines, a fir, firs, a wood, woods, a cedar"
  flower        | "a rose, roses, a lily, a bud, buds, a bloom, a posy, a poppy"
  grass         | "grass, moss, a fern, ferns, a reed, reeds, a lawn"
  wheat         | "hay, oats, wheat, corn, rye, straw"
  pond          | "a pond, ponds, a pool, pools, a lake, lakes, a brook, a river"
  sea           | "the sea, a wave, waves, the tide, a bay, a cove, surf, foam"
  boat          | "a boat, boats, a ship, ships, a sail, sails, a raft, an ark"
  shell         | "a shell, a pearl, a clam, a beach"
  tent          | "a tent, tents, a camp, a den"
  house         | "home, a hut, huts, a house, a cabin, an inn, a barn, a farm"
  mill          | "a mill, mills"
  nest          | "a nest, nests, an egg, eggs"
  cat           | "a cat, cats, a kitty, a purr, a tabby"
  dog           | "a dog, dogs, a pup, pups, a puppy, a pet, pets, a pal"
  sheep         | "a lamb, lambs, a ewe, ewes, a sheep"
  rabbit        | "a hare, hares, a bunny"
  deer          | "a deer, a doe, a fawn, fawns"
  bear          | "a bear, bears, a cub, cubs, a teddy"
  fox           | "a fox, foxes"
  mouse         | "a mouse, a vole, voles"
  owl           | "an owl, owls, an owlet"
  swan          | "a swan, swans, a duck, ducks, a goose"
  frog          | "a frog, frogs, a toad, toads"
  snail         | "a snail"
  lamp          | "a lamp, lamps, a glow"
  tea           | "tea, cocoa, a cup, cups, a mug, mugs, milk, chai"
  soup          | "soup, stew, broth, rice, a bowl"
  cake          | "a cake, cakes, a tart, tarts, a treat"
  bread         | "bread, a bun, buns, a loaf, a roll, rolls, a pie, pies, toast"
  jar           | "jam, honey, a jar, jars, jelly, syrup"
  fruit         | "an apple, a pear, pears, a plum, plums, a fig, figs, fruit"
  book          | "a book, books, a tale, tales, a poem, poems, a story, a fable"
  pillow        | "a nap, naps, rest, sleep, a doze, a bed, beds, a cot, a yawn, a quilt"
  sock          | "a sock, socks, wool, yarn"
  bath          | "a bath, a tub, soap, suds"
  gift          | "a gift, gifts, a toy, toys"
}
