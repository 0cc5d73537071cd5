// The words of some text from `start` up to, but not including, `end`.
pub data Span { start: Size, end: Size }

pub fn Span.size(self) -> Int { @end - @start }

pub fn Span.is_empty(self) -> Bool { @start == @end }

pub fn Span.overlaps(self, other: Span) -> Bool { @start < other.end and other.start < @end }
