// Those who take part in moving numbers.
import json { Json }

// A short name that suits a URL, such as "north-tel" or "lift-2".
pub type Slug = Text where is_slug(it), "must be 1 to 40 lower-case letters, digits and hyphens"

fn is_slug(text: Str) -> Bool {
  1 <= text.size <= 40 and text.bytes.all(byte => byte is 'a'..='z' | '0'..='9' | '-')
}

pub type Name = Text where not it.is_blank() and it.size <= 200, "must be 1 to 200 bytes of text"

pub type CarrierId = Slug
pub data Carrier { name: Name }

// A Swedish organization number, such as "556036-0793". It has one spelling, so it can be a key.
pub type OrgNumber = Text
  where is_org_number(it), "must be an organization number such as 556036-0793"

fn is_org_number(text: Str) -> Bool {
  if text.size != 11 or text[6] != '-' { return false }
  digits = text.bytes.filter_map(byte => byte.to_digit(10))
  digits.size == 10 and has_luhn_check_digit(digits.map(digit => Int(digit)))
}

fn has_luhn_check_digit(digits: [Int]) -> Bool {
  var total = 0
  for at, digit in digits {
    weighted = if at % 2 == 0 { digit * 2 } else { digit }
    total += weighted / 10 + weighted % 10
  }

  total % 10 == 0
}

// Whom an account acts for. The operator runs the service, and takes no side in a move.
pub type Party = operator | carrier(CarrierId) | company(OrgNumber)
pub Party is Json
