// A rectangle of a drawing, by which labels are kept off one another.

// `x` and `y` are its middle.
pub data Area { x: F64, y: F64, width: F64, height: F64 }

// The room that this text needs at this font size. It's generous, since the font is the device's.
pub fn Area.of_text(text: Str, size: F64, x: F64, y: F64) -> Area {
  small = text.bytes.count(byte => byte is 'a'..='z' | ' ')
  ems = 0.56 * F64(small) + 0.7 * F64(text.size - small)
  Area { x, y, width: ems * size, height: 1.3 * size }
}

pub fn Area.left(self) -> F64 { @x - @width / 2.0 }

pub fn Area.right(self) -> F64 { @x + @width / 2.0 }

pub fn Area.top(self) -> F64 { @y - @height / 2.0 }

pub fn Area.bottom(self) -> F64 { @y + @height / 2.0 }

pub fn Area.is_clear_of(self, others: [Area]) -> Bool {
  others.all(other => {
    (@x - other.x).abs() * 2.0 >= @width + other.width
      or (@y - other.y).abs() * 2.0 >= @height + other.height
  })
}
