// A range of bytes in a text.
pub data Span { start: Size, end: Size }

pub spec fn Span.is_within(self, text: [u8]) -> Bool { @start <= @end <= text.size }

pub spec fn Span.bytes_in(self, text: [u8]) -> [u8] {
  if @is_within(text) { text[@start..@end] } else { [] }
}
