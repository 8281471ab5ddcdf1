// Reads what's typed for a setting, whose limits are the `where` on its type.
//
// Outside a form, Stet's own number fields refuse an entry without the sentence that follows that
// `where`. JSON's reader gives it, so the limits and their wording stay in farm.stet alone.
import json { Json }

type Tenths = Decimal(1)

// A comma before three digits marks thousands, and any other is a decimal point.
pub fn read<T: Json + Owned>(typed: Str) -> T? {
  text = typed.trim()
  (_, after_comma) = text.cut(',')
  number = try Tenths.read(text.replace(",", if after_comma?.size == 3 { "" } else { "." }))
  json.try_decode<T>("{number}")
}

// Such as "Enter 64 to 1,056 rows."
pub fn limits<T: Json + Owned>() -> Text {
  _ = json.decode<T>("-1") catch refusal { return "{refusal.reason}" }
  panic("no setting can be negative")
}
