// What the readers of markup and of JSON cut their text into.
import ../policy { Delivery }

// A tag, a comment, a closed element or a value of JSON, with any policy that it delivers. If it
// has none, its text is listed as skipped.
pub data Excerpt { text: Text, policy: (Delivery, Text)? = none }
