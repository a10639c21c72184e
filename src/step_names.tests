import random
import ./job { Job, succeeded }
import ./requests { NewStep }

// Unicode's white space, and the characters that a name's comparison leaves out.
const spaces: Text = "\t\n\u{b}\u{c}\r \u{85}\u{a0}\u{1680}\u{2028}\u{2029}\u{202f}\u{205f}\u{3000}"
  + "\u{2000}\u{2001}\u{2002}\u{2003}\u{2004}\u{2005}\u{2006}\u{2007}\u{2008}\u{2009}\u{200a}"

const left_out: Str = "\u{ad}\u{200b}\u{200c}\u{200d}\u{2060}\u{feff}"

// Whether a job that has the first name refuses the second. Listing and correcting have to agree,
// and a name that's accepted is kept as it was typed.
fn is_twin(first: Str, second: Str) -> Bool {
  var listed = Job()
  listed.add_step(NewStep { name: first, kind: :once, cents: 1 })
  var corrected = copy listed
  corrected.add_step(NewStep { name: "another step", kind: :once, cents: 1 })

  new = NewStep { name: second, kind: :once, cents: 1 }
  is_listed = succeeded(() => listed.add_step(new))
  expect succeeded(() => corrected.correct_step(2, new)) == is_listed
  if is_listed {
    expect listed.steps[1].name == second and corrected.steps == listed.steps
  }

  not is_listed
}

// Up to two of these characters.
fn few_of(edit rng: random.Rng, chars: Str) -> Text {
  all = chars.char_list()
  List.filled_by(rng.below(3), _ => "{all[rng.below(all.size)]}").join("")
}

// One of the many ways to type a name that's given in lower case, with single spaces.
fn retyped(edit rng: random.Rng, name: Str) -> Text {
  blank = spaces + left_out
  var typed = few_of(edit rng, blank)
  for c in name.chars {
    if c == ' ' {
      typed.add(few_of(edit rng, blank))
      typed.push_char(spaces.char_list()[rng.below(spaces.char_count())])
    } else {
      typed.push_char(if rng.below(2) == 0 { c } else { unicode.upper_char(c) })
    }

    typed.add(few_of(edit rng, left_out))
  }

  typed + few_of(edit rng, blank)
}

test "two steps are refused just when their words are the same, however they're typed" (seed: u64) {
  var rng = random.new(seed)
  names = ["open the case", "open thecase", "openthe case", "open the cases", "öpen the case"]
  for first in names {
    for second in names {
      expect is_twin(retyped(edit rng, first), retyped(edit rng, second)) == (first == second)
    }
  }
}

test "no other character counts as a space, or as nothing" {
  for code in 0..=0xffff {
    c = Char.of(u32(code)) else continue
    expect is_twin("a b", "a{c}b") == spaces.char_list().has(c)
    expect is_twin("ab", "a{c}b") == left_out.char_list().has(c)
  }
}

test "an accent is the same whether it's typed with its letter or after it" {
  for name in ["cafe\u{301}", "cafe\u{200d}\u{301}"] { expect is_twin("caf\u{e9}", name) }
}

test "the Turkish dotless and dotted i don't match the plain ones" {
  expect not is_twin("Kapağı aç", "KAPAĞI AÇ") and not is_twin("pil", "PİL")
}
