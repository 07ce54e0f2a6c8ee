// What Unicode 15 says of signs in text of mixed directions. The package unicode doesn't have it.
// test/titles.py checks these lists against ICU's.
import unicode

// The digits of any script, and class EN's others, such as ² ₂ and ⒈.
pub fn is_digit(char: Char) -> Bool { unicode.is_digit(char) or is_other_digit(char) }

fn is_other_digit(char: Char) -> Bool {
  char is '\u{b2}'..='\u{b3}' | '\u{b9}' | '\u{2070}' | '\u{2074}'..='\u{2079}'
    | '\u{2080}'..='\u{2089}' | '\u{2488}'..='\u{249b}' | '\u{102e1}'..='\u{102fb}'
    | '\u{1f100}'..='\u{1f10a}'
}

// Classes ES and CS, such as + − . and /, which join the digits on either side into one number.
pub fn is_separator(char: Char) -> Bool {
  char is '+'..='/' | ':' | '\u{a0}' | '\u{60c}' | '\u{202f}' | '\u{2044}' | '\u{207a}'..='\u{207b}'
    | '\u{208a}'..='\u{208b}' | '\u{2212}' | '\u{fb29}' | '\u{fe50}' | '\u{fe52}' | '\u{fe55}'
    | '\u{fe62}'..='\u{fe63}' | '\u{ff0b}'..='\u{ff0f}' | '\u{ff1a}'
}

// Class ET, such as % ‰ ± ° # and the currency signs, which are part of a number that they touch.
pub fn is_terminator(char: Char) -> Bool {
  char is '#'..='%' | '\u{a2}'..='\u{a5}' | '\u{b0}'..='\u{b1}' | '\u{58f}' | '\u{609}'..='\u{60a}'
    | '\u{66a}' | '\u{9f2}'..='\u{9f3}' | '\u{9fb}' | '\u{af1}' | '\u{bf9}' | '\u{e3f}' | '\u{17db}'
    | '\u{2030}'..='\u{2034}' | '\u{20a0}'..='\u{20cf}' | '\u{212e}' | '\u{2213}'
    | '\u{a838}'..='\u{a839}' | '\u{fe5f}' | '\u{fe69}'..='\u{fe6a}' | '\u{ff03}'..='\u{ff05}'
    | '\u{ffe0}'..='\u{ffe1}' | '\u{ffe5}'..='\u{ffe6}' | '\u{11fdd}'..='\u{11fe0}' | '\u{1e2ff}'
}

// Signs such as Ⅻ, which are of class L like the letters that they're made of.
pub fn is_roman_numeral(char: Char) -> Bool { char is '\u{2160}'..='\u{2188}' }

// BidiMirroring.txt. The signs that are escaped look like others, or an editor might normalize
// them.
const mirror_pairs = """
  () <> [] \{} «» ༺༻ ༼༽ ᚛᚜ ‹› ⁅⁆ ⁽⁾ ₍₎ ∈∋ ∉∌ ∊∍ \u{2215}\u{29f5} ∟⯾ ∠⦣ ∡⦛ ∢⦠ ∤⫮ ∼∽
  ≃⋍ ≅≌ ≒≓ ≔≕ ≤≥ ≦≧ ≨≩ ≪≫ ≮≯ ≰≱ ≲≳ ≴≵ ≶≷ ≸≹ ≺≻ ≼≽ ≾≿ ⊀⊁ ⊂⊃ ⊄⊅ ⊆⊇ ⊈⊉ ⊊⊋ ⊏⊐ ⊑⊒ ⊘⦸ ⊢⊣
  ⊦⫞ ⊨⫤ ⊩⫣ ⊫⫥ ⊰⊱ ⊲⊳ ⊴⊵ ⊶⊷ ⊸⟜ ⋉⋊ ⋋⋌ ⋐⋑ ⋖⋗ ⋘⋙ ⋚⋛ ⋜⋝ ⋞⋟ ⋠⋡ ⋢⋣ ⋤⋥ ⋦⋧ ⋨⋩ ⋪⋫ ⋬⋭ ⋰⋱ ⋲⋺ ⋳⋻
  ⋴⋼ ⋶⋽ ⋷⋾ ⌈⌉ ⌊⌋ \u{2329}\u{232a} ❨❩ ❪❫ ❬❭ ❮❯ ❰❱ ❲❳ \u{2774}\u{2775} ⟃⟄ ⟅⟆ ⟈⟉
  \u{27cb}\u{27cd} ⟕⟖ ⟝⟞ ⟢⟣ ⟤⟥ ⟦⟧ ⟨⟩ ⟪⟫ ⟬⟭ ⟮⟯ ⦃⦄ ⦅⦆ ⦇⦈ ⦉⦊ ⦋⦌ ⦍⦐ ⦎⦏ ⦑⦒ ⦓⦔ ⦕⦖ ⦗⦘ ⦤⦥ ⦨⦩
  ⦪⦫ ⦬⦭ ⦮⦯ ⧀⧁ ⧄⧅ ⧏⧐ ⧑⧒ ⧔⧕ ⧘⧙ ⧚⧛ ⧨⧩ \u{29f8}\u{29f9} ⧼⧽ ⨫⨬ ⨭⨮ ⨴⨵ ⨼⨽ ⩤⩥ ⩹⩺ ⩻⩼ ⩽⩾ ⩿⪀ ⪁⪂
  ⪃⪄ ⪅⪆ ⪇⪈ ⪉⪊ ⪋⪌ ⪍⪎ ⪏⪐ ⪑⪒ ⪓⪔ ⪕⪖ ⪗⪘ ⪙⪚ ⪛⪜ ⪝⪞ ⪟⪠ ⪡⪢ ⪦⪧ ⪨⪩ ⪪⪫ ⪬⪭ ⪯⪰ ⪱⪲ ⪳⪴ ⪵⪶ ⪷⪸ ⪹⪺ ⪻⪼
  ⪽⪾ ⪿⫀ ⫁⫂ ⫃⫄ ⫅⫆ ⫇⫈ ⫉⫊ ⫋⫌ ⫍⫎ ⫏⫐ ⫑⫒ ⫓⫔ ⫕⫖ ⫬⫭ ⫷⫸ ⫹⫺ ⸂⸃ ⸄⸅ ⸉⸊ ⸌⸍ ⸜⸝ ⸠⸡ ⸢⸣ ⸤⸥ ⸦⸧ ⸨⸩ ⹕⹖
  ⹗⹘ ⹙⹚ ⹛⹜ 〈〉 《》 「」 『』 【】 〔〕 〖〗 〘〙 〚〛 ﹙﹚ \u{fe5b}\u{fe5c} ﹝﹞ ﹤﹥ （） ＜＞ ［］
  \u{ff5b}\u{ff5d} ｟｠ ｢｣
  """

const mirror_images: Map<Char, Char> = both_ways(mirror_pairs)

fn both_ways(pairs: Str) -> Map<Char, Char> {
  var images = Map<Char, Char>()
  for pair in pairs.words() {
    [first, second] = pair.char_list() else panic("it's a pair")
    images[first] = second
    images[second] = first
  }

  images
}

// Returns the character itself if no other looks like its mirror image.
pub fn mirrored(char: Char) -> Char { mirror_images.get(char) else char }

// A bracket holds the opening one of its pair.
pub type Bracket = opening(Char) | closing(Char)

pub fn bracket(char: Char) -> Bracket? {
  // Unicode has two codes for each of these, and either closes the other.
  sign = match char {
    '\u{2329}' => '\u{3008}'
    '\u{232a}' => '\u{3009}'
    else => char
  }

  image = try mirror_images.get(sign)
  match unicode.category(sign) {
    :open_punctuation => :opening(sign)
    :close_punctuation => :closing(image)
    else => none
  }
}
