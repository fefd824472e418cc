// Sounds out a word that isn't in the dictionary. English being what it is, that's only a guess.
import ./dictionary
import ./sounds { Sound }

// A rule says how `letters` sound when the rest of the word starts with `after`. In that, V is any
// vowel, C is any other letter, E is an ending that makes a vowel long, and $ is the end.
data Rule { letters: Text, after: Text, sounds: List<Sound>, is_initial: Bool }

// Each is written letters/after=sounds, with ^ before one that's only for the start of a word. The
// first that fits wins, and each letter's last rule always fits.
const written_rules = [
  "augh=aw, air=e r, are/$=e r, arr=e r, ar/V=e r, ar=ah r, ai=ay, ay=ay, au=aw, aw=aw, alk=aw k",
  "all/$=aw l, al/$=uh l, aa=ah, ah=ah, a/$=uh, a/CE=ay, a/tion=ay, a/nge=ay, a=a",
  "b=b",
  "cious=sh uh s, cial=sh uh l, chr=k r, ch=ch, ck=k, cc/e=k s, cc/i=k s, cc=k, c/e=s, c/i=s, c/y=s, c=k",
  "dg=j, d=d",
  "eigh=ay, eau=oh, ear/C=er, ear=ee r, eer=ee r, ee=ee, ea=ee, ei=ee, ey=ee, ew=oo, eu=oo",
  "err=e r, er=er, e/CE=ee, e/o=ee, en/$=uh n, el/$=uh l, e=e",
  "f=f",
  "^gn=n, ^gh=g, gh=, gn/$=n, gg=g, gue/$=g, gu/V=g, g/e=j, g/y=j, g/i=j, g=g",
  "h=h",
  "igh=ie, ire=ie er, ir=er, ie=ee, ind/$=ie n d, ild/$=ie l d, i/$=ee, i/V=ee, i/CE=ie, i=i",
  "j=j",
  "^kn=n, k=k",
  "l=l",
  "mb/$=m, mn/$=m, ment/$=m uh n t, m=m",
  "nge=n j, ng=ng, nk=ng k, n=n",
  "ough=aw, ous/$=uh s, our=aw r, oar=aw r, ook=uu k, oo=oo, oa=oh, oe=oh, oi=oy, oy=oy, ou=ow",
  "ow/$=oh, ow=ow, or=aw r, old=oh l d, on/$=uh n, o/$=oh, o/CE=oh, o/CV=oh, o=ah",
  "^ps=s, ph=f, p=p",
  "que/$=k, qu=k w, q=k",
  "rh=r, r=r",
  "ssion=sh uh n, sion=zh uh n, sure=zh er, sch=s k, sc/e=s, sc/i=s, sh=sh, s=s",
  "tion=sh uh n, ture=ch er, tch=ch, th=th, t=t",
  "ur=er, ue=oo, ui=oo, u/$=oo, u/CV=oo, u=uh",
  "v=v",
  "^wr=r, wh=w, wor=w er, w=w",
  "^x=z, x=k s",
  "^y/V=y, y/$=ee, y/CE=ie, y/V=ee, y=i",
  "z=z",
]

// The build stops if the rules could leave a word with no sound.
type Rules = List<Rule> where has_every_letter(it) and none_starts_silent(it)

// Each letter has a rule that always fits.
fn has_every_letter(all: [Rule]) -> Bool {
  "abcdefghijklmnopqrstuvwxyz".bytes.all(
    letter => all.any(
      rule => rule.letters.bytes == [letter] and rule.after.is_empty() and not rule.is_initial
    )
  )
}

// At the start of a word, an earlier rule takes the letters of any that's silent.
fn none_starts_silent(all: [Rule]) -> Bool {
  every at, rule in all {
    not rule.sounds.is_empty()
      or all[..at].any(earlier => earlier.letters == rule.letters and earlier.after.is_empty())
  }
}

const rules: Rules = written_rules.flat_map(line => line.split_text(", ").map(read_rule))

// Takes a word in the letters a to z, and gives it at least one sound.
pub fn sound_out(word: Str) -> List<Sound> {
  require not word.is_empty() and word.bytes.all(letter => letter is 'a'..='z')

  claim never panics
  claim result.size > 0

  var spoken = List<Sound>(), at: Size = 0
  while at < word.size {
    invariant at == 0 or spoken.size > 0

    if spoken.last() is some(last)
        and word[..at].bytes.any(is_vowel)
        and ending(word[at..], last) is some(rest) {
      return spoken + rest
    }

    rule = rules.first_where(rule => rule.fits(word, at)) else panic("no rule for {word[at..]}")
    prove at > 0 or not rule.sounds.is_empty()
    for done, sound in rule.sounds {
      invariant at == 0 and done == 0 or spoken.size > 0

      // A doubled letter is said once.
      if spoken.last() != sound { spoken.push(sound) }
    }

    at += rule.letters.size
  }

  spoken
}

// Sounds out the endings that depend on what comes before them.
fn ending(rest: Str, last: Sound) -> List<Sound>? {
  match rest {
    "e" => []
    "es" => dictionary.plural_after(last)
    "s" if not last.is_vowel => if last is :s { [] } else { dictionary.plural_after(last) }
    "ed" => dictionary.past_after(last)
    "le" if not last.is_vowel and last is not :l => [:uh, :l]
    else => none
  }
}

fn is_vowel(letter: u8) -> Bool { letter is 'a' | 'e' | 'i' | 'o' | 'u' | 'y' }

fn Rule.fits(self, word: Str, at: Size) -> Bool {
  proved require at <= word.size and word.is_ascii()

  claim never panics
  claim if result { word[at..].starts_with(@letters) }
  claim if @after.is_empty() and (at == 0 or not @is_initial) and word[at..].starts_with(@letters) {
    result
  }

  if @is_initial and at > 0 { return false }

  var rest = word[at..].strip_prefix(@letters) else return false
  for wanted in @after.bytes {
    if wanted == '$' { return rest.is_empty() }
    if wanted == 'E' {
      // These lengthen only a first vowel, as in "ratings" but not "openings", and none before x.
      if rest is "ers" | "est" | "ings" {
        return not word[..at].trim_prefix("y").bytes.any(is_vowel) and not word.ends_with("x{rest}")
      }

      return rest is "e" | "es" | "ed" | "er" | "ing" | "ely" | "le"
    }

    next = rest.get(0) else return false
    is_match = match wanted {
      'V' => is_vowel(next)
      'C' => not is_vowel(next)
      else => next == wanted
    }

    if not is_match { return false }
    rest = rest[1..]
  }

  true
}

fn read_rule(written: Str) -> Rule {
  (pattern, some(spoken)) = written.cut('=') else panic("bad rule: {written}")
  (letters, after) = pattern.trim_prefix("^").cut('/')
  Rule {
    letters,
    after: after else "",
    sounds: sounds.parse(spoken) catch _ { panic("bad sounds: {written}") },
    is_initial: pattern.starts_with("^"),
  }
}
