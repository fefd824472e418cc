// The sounds of English, and what it costs to say one in place of another.

// A sound's name is how it's written, on the screen and in the data files.
pub table Sound | example: Str | is_vowel: Bool {
  a             | "cat"        | true
  ah            | "pot"        | true
  aw            | "saw"        | true
  ay            | "day"        | true
  e             | "bed"        | true
  ee            | "bee"        | true
  er            | "fur"        | true
  i             | "pin"        | true
  ie            | "pie"        | true
  oh            | "toe"        | true
  oo            | "zoo"        | true
  ow            | "cow"        | true
  oy            | "boy"        | true
  uh            | "cup"        | true
  uu            | "book"       | true
  b             | "bat"        | false
  ch            | "chin"       | false
  d             | "dog"        | false
  dh            | "this"       | false
  f             | "fan"        | false
  g             | "go"         | false
  h             | "hat"        | false
  j             | "jam"        | false
  k             | "key"        | false
  l             | "leg"        | false
  m             | "map"        | false
  n             | "net"        | false
  ng            | "ring"       | false
  p             | "pen"        | false
  r             | "red"        | false
  s             | "sun"        | false
  sh            | "ship"       | false
  t             | "top"        | false
  th            | "thin"       | false
  v             | "van"        | false
  w             | "web"        | false
  y             | "yes"        | false
  z             | "zip"        | false
  zh            | "Asia"       | false
}

pub type Sounds = List<Sound> where it.size > 0

// Costs are in tenths of a sound. A close sound and a near one are both near misses.
pub table Likeness | cost: Size {
  same             | 0
  close            | 2
  near             | 5
  unrelated        | 17
}

// Pairs that are easy to mishear. Each is listed one way round.
table is_close(first: Sound, second: Sound) -> Bool {
  :p  | :b                      => true
  :t  | :d                      => true
  :k  | :g                      => true
  :f  | :v or :th               => true
  :dh | :th or :d or :v         => true
  :s  | :z                      => true
  :sh | :zh or :ch              => true
  :j  | :zh or :ch              => true
  :n  | :m or :ng               => true
  :r  | :er                     => true
  :i  | :ee or :e               => true
  :e  | :a or :ay               => true
  :uh | :ah or :uu or :i or :er => true
  :aw | :ah or :oh              => true
  :oo | :uu                     => true
  _   | _                       => false
}

// Sounds that are made in much the same way, or in the same part of the mouth.
table is_near(first: Sound, second: Sound) -> Bool {
  :p or :t or :k         | :p or :t or :k                      => true
  :b or :d or :g         | :b or :d or :g                      => true
  :s or :z or :sh or :zh | :s or :z or :sh or :zh or :ch or :j => true
  :th or :dh             | :f or :v or :s or :z or :t or :d    => true
  :m                     | :ng                                 => true
  :l or :r               | :r or :w                            => true
  :v                     | :b or :w                            => true
  :p                     | :f                                  => true
  :t                     | :ch                                 => true
  :d                     | :j                                  => true
  :y                     | :ee or :i                           => true
  :w                     | :oo or :uu                          => true
  :ee or :i or :e        | :ay or :e                           => true
  :a or :e               | :ah or :uh or :er or :i             => true
  :aw or :oh or :uh      | :oh or :oo or :uu or :ah or :aw     => true
  :ie                    | :ah or :ay or :oy                   => true
  :ow                    | :ah or :aw or :oh or :a             => true
  :oy                    | :aw or :oh                          => true
  _                      | _                                   => false
}

pub fn likeness(said: Sound, wanted: Sound) -> Likeness {
  claim (result is :same) == (said == wanted)

  if said == wanted { return :same }
  if is_close(said, wanted) or is_close(wanted, said) { return :close }
  if is_near(said, wanted) or is_near(wanted, said) { :near } else { :unrelated }
}

pub fn cost(said: Sound, wanted: Sound) -> Size {
  // The right sound is free, and no other is.
  claim (result == 0) == (said == wanted)

  likeness(said, wanted).cost
}

pub proof fn similar_costs_less(similar: (Sound, Sound), unrelated: (Sound, Sound)) {
  require likeness(similar.0, similar.1) is not :unrelated
  require likeness(unrelated.0, unrelated.1) is :unrelated

  claim cost(similar.0, similar.1) < cost(unrelated.0, unrelated.1)
}

pub proof fn cost_is_symmetric(first: Sound, second: Sound) {
  claim cost(first, second) == cost(second, first)
}

pub data UnknownSound { name: Text }

pub spec fn is_name(name: [u8]) -> Bool {
  any sound: Sound { sound.name == name }
}

// Whether these are the sounds that the text names, in its order.
pub spec fn are_named(spoken: [Sound], written: [u8]) -> Bool {
  spoken.size == written.word_list().size
    and every at, sound in spoken { sound.name == written.word_list()[at] }
}

// Reads sounds with spaces between them, as in "w e l".
pub fn parse(written: Str) -> List<Sound> {
  claim if succeeds { are_named(result, written) }
  claim succeeds == every name in written.word_list() { is_name(name) }

  var found = List<Sound>()
  for name in written.words() {
    found.push(Sound.from_name(name) else fail UnknownSound { name })
  }

  found
}

pub fn spell(spoken: [Sound]) -> Text { spoken.map(sound => sound.name).join(" ") }
