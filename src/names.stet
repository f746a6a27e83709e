// What a history calls things. Each has its own type, so that two can't be swapped.

pub type NoticeId = distinct Text where not it.is_blank(), "can't be blank"
pub type Pack = distinct Text where not it.is_blank(), "can't be blank"
pub type Uploader = distinct Text where not it.is_blank(), "can't be blank"
pub type Claimant = distinct Text where not it.is_blank(), "can't be blank"

// A file is known by the hash of its contents, so renaming it changes nothing. A hash has only one
// spelling, or a file could escape a claim by being listed in capitals.
pub type Hash = distinct Text where is_lower_hex(it)

fn is_lower_hex(text: Str) -> Bool {
  not text.is_empty() and text.bytes.all(digit => digit is '0'..='9' | 'a'..='f')
}

pub fn Hash.digits(self) -> Size { Text(self).size }

pub Hash is Shown {
  fn text(self) -> Text { Text(self) }
}

pub Hash is FromText {
  misfit = "must be a hash in hexadecimal digits"

  fn read(text: Str) -> Hash? { Hash.of(text.lower_ascii()) }
}

expect Hash.read("A0f9") is some(hash) and hash == "a0f9"
expect Hash.read(each("", "logo.png", "a0f9 ", "0xa0")) is none
