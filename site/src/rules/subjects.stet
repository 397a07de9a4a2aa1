// The built-in lists. Each is short enough to be shown whole, and its words are close in length, so
// that picking the shortest three seldom wins. No word is on two lists, which is what keeps a
// show's three answers different.
import ./spelling { Word, word_of }

pub table Subject | request: Str    | emblem: Str | listing: Str {
  bird            | "a bird"        | "🕊️"        | "CRANE CROW EAGLE EGRET HERON LARK RAVEN ROBIN STORK SWAN TERN WREN"
  tool            | "a tool"        | "🔨"        | "CHISEL CLAMP DRILL FILE LATHE LEVEL PLANE PLIERS RAKE SPADE TROWEL WRENCH"
  fruit           | "a fruit"       | "🍒"        | "APPLE CHERRY DATE GRAPE LEMON LIME MANGO MELON ORANGE PEACH PEAR PLUM"
  tree            | "a tree"        | "🌲"        | "ALDER ASPEN BEECH BIRCH CEDAR HAZEL LARCH MAPLE POPLAR ROWAN SPRUCE WILLOW"
  fish            | "a fish"        | "🐟"        | "BREAM CARP GUPPY HAKE MARLIN PERCH PIKE SALMON SHARK SOLE TROUT TUNA"
  flower          | "a flower"      | "🌷"        | "ASTER CROCUS DAHLIA DAISY LILAC LOTUS ORCHID PANSY PEONY POPPY TULIP VIOLET"
  instrument      | "an instrument" | "🎺"        | "BANJO BONGO BUGLE CELLO CORNET FLUTE GUITAR ORGAN PIANO SITAR VIOLA ZITHER"
  mammal          | "a mammal"      | "🐫"        | "BADGER BISON CAMEL HORSE HYENA LEMUR MOOSE OTTER PANDA SLOTH TIGER ZEBRA"
  insect          | "an insect"     | "🦋"        | "APHID BEETLE CICADA CRICKET EARWIG HORNET LOCUST MANTIS MAYFLY MIDGE TERMITE WEEVIL"
  garment         | "a garment"     | "👕"        | "APRON BLAZER BLOUSE CLOAK DRESS GLOVE JACKET PARKA SCARF SHAWL SHIRT TUNIC"
  boat            | "a boat"        | "⛵"        | "BARGE CANOE CUTTER DINGHY FERRY GALLEY KAYAK KETCH LINER SLOOP TANKER YACHT"
  vegetable       | "a vegetable"   | "🥕"        | "CARROT CELERY CHARD ENDIVE FENNEL GARLIC ONION PARSNIP POTATO RADISH SPINACH TURNIP"
  gem             | "a gem"         | "💎"        | "AGATE AMBER BERYL CORAL GARNET JADE JASPER ONYX OPAL PEARL RUBY TOPAZ"
  dance           | "a dance"       | "💃"        | "BALLET BOLERO CONGA MAMBO MINUET POLKA RUMBA SALSA SAMBA SWING TANGO WALTZ"
  weather         | "some weather"  | "🌧️"        | "BREEZE CLOUD FROST GALE HAIL MIST RAIN SHOWER SLEET SNOW STORM THUNDER"
  city            | "a city"        | "🗼"        | "ATHENS BERLIN CAIRO DELHI DUBLIN HANOI LAGOS LISBON MADRID PARIS PRAGUE SEOUL"
  spice           | "a spice"       | "🌶️"        | "ANISE CARAWAY CLOVE CUMIN GINGER NUTMEG PAPRIKA PEPPER SAFFRON SESAME SUMAC VANILLA"
  metal           | "a metal"       | "⚙️"        | "BRASS BRONZE COBALT COPPER GOLD IRON LEAD NICKEL PEWTER SILVER STEEL ZINC"
  monster         | "a monster"     | "👾"        | "DRAGON GHOST GHOUL GOBLIN GOLEM GORGON HYDRA KRAKEN SIREN TROLL VAMPIRE ZOMBIE"
  dog             | "a dog"         | "🐕"        | "BASSET BEAGLE BOXER COLLIE CORGI HUSKY POINTER POODLE SETTER SPANIEL TERRIER WHIPPET"
}

pub fn Subject.answers(self) -> List<Word> { @listing.split(' ').list().map(word_of) }
