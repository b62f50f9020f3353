import smtp

test decode {
  "xn--mller-kva.de"               => "müller.de"
  "xn--e1afmkfd.xn--p1ai"          => "пример.рф"
  "xn--ls8h.la"                    => "💩.la"
  "xn--3b-ww4c5e180e575a65lsy2b"   => "3年b組金八先生"
  "xn--zz.xn--abc-.xn--.müller.de" => "xn--zz.xn--abc-.xn--.müller.de"
  "xn--99999999999999999999a.de"   => "xn--99999999999999999999a.de"
}

type Letter = Size where it < 12
type Letters = List<Letter> where it.size <= 10

test "it reads back the spelling that mail is sent to" (letters: Letters) {
  alphabet = ["a", "z", "7", "-b", "ü", "é", "ß", "ł", "ệ", "ς", "я", "例"]
  domain: Text = "ü{letters.map(letter => alphabet[letter]).join("")}.de".replace("-", "oo-")
  address = smtp.Address.parse_international("a@{domain}") else panic("that's an address")
  ascii = address.with_ascii_domain()
  expect ascii.as_str().starts_with("a@xn--") and decode(ascii.as_str()[2..]) == domain
}

test "any label is either decoded or left alone" (digits: List<u8>) {
  label: Text = "xn--{digits.map(digit => Text("az09-k"[digit % 6..digit % 6 + 1])).join("")}"
  expect decode(label) == label or decode(label).bytes.any(byte => byte >= 0x80)
}
