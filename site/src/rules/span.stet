import json { Json }

// A run of frames from `start` up to, but not including, `end`. Its label is the words of a line,
// or the name of a music cue or a scene.
pub data Span { start: Int, end: Int, label: Text = "" } where 0 <= start < end

pub Span is Json

// A break "at" a frame comes just before that frame. So one at either edge leaves a span whole.
pub fn Span.is_split_at(self, frame: Int) -> Bool { @start < frame < @end }

pub fn Span.has(self, frame: Int) -> Bool { @start <= frame < @end }

pub fn Span.overlaps(self, start: Int, end: Int) -> Bool { @start < end and start < @end }

pub fn Span.size(self) -> Int { @end - @start }
