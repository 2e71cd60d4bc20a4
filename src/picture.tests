// Reads a chart back from its SVG, by where things are on the page, as a person would. It shares
// nothing with the code that draws it.

pub data Words { x: F64, y: F64, anchor: Text, text: Text }
pub data Rect { x: F64, y: F64, width: F64, height: F64, fill: Text }
pub data Tick { x: F64, value: F64 }

pub type Picture { tags: List<Text>, pub readonly words: List<Words>, rects: List<Rect> }

pub fn Picture.read(svg: Str) -> Picture {
  tags = svg.lines().map(line => "{line}")
  words = tags.filter(tag => tag.starts_with("<text ")).map(tag => Words {
    x: number(tag, "x"),
    y: number(tag, "y"),
    anchor: attribute(tag, "text-anchor"),
    text: after(tag, ">").cut('<').0,
  })

  rects = tags.filter(tag => tag.starts_with("<rect x=")).map(tag => Rect {
    x: number(tag, "x"),
    y: number(tag, "y"),
    width: number(tag, "width"),
    height: number(tag, "height"),
    fill: attribute(tag, "fill"),
  })

  Picture { tags, words, rects }
}

fn after(tag: Str, marker: Str) -> Str {
  from tag

  tag.cut_text(marker).1 else panic("the tag has {marker}")
}

fn attribute(tag: Str, name: Str) -> Str { after(tag, " {name}=\"").cut('"').0 }

fn number(tag: Str, name: Str) -> F64 {
  attribute(tag, name).to_float() else panic("it's a number")
}

pub fn Picture.find(self, text: Str) -> Words {
  [found] = @words.filter(words => words.text == text) else panic("it should say {text} once")
  found
}

fn Picture.caption_y(self) -> F64 { @find("People per year of age").y }

// The bars of both sides, from the bottom up, without the samples in the key.
pub fn Picture.bars(self) -> List<Rect> {
  caption_y = @caption_y()
  @rects.filter(rect => rect.y < caption_y).sorted_by(rect => -rect.y)
}

// From left to right.
pub fn Picture.words_level_with(self, rect: Rect) -> List<Words> {
  @words.filter(words => rect.y < words.y < rect.y + rect.height).sorted_by(words => words.x)
}

// The upright rules, each with the number that's under it.
pub fn Picture.ticks(self) -> List<Tick> {
  caption_y = @caption_y()
  @tags
    .filter(tag => tag.starts_with("<line ") and number(tag, "x1") == number(tag, "x2"))
    .map(tag => {
      x = number(tag, "x1")
      bottom = number(tag, "y2")
      [label] = @words.filter(words => words.x == x and bottom < words.y < caption_y)
        else panic("a tick has one number")
      Tick { x, value: label.text.replace(",", "").to_float() else panic("it's a number") }
    })
}

// What the key says beside the sample that's filled as `bar` is.
pub fn Picture.key_for(self, bar: Rect) -> Text {
  caption_y = @caption_y()
  [sample] = @rects.filter(rect => rect.y > caption_y and rect.fill == bar.fill)
    else panic("the key has each fill once")
  @words_level_with(sample).filter(words => words.x > sample.x)[0].text
}

// The share of a pattern that's covered by a stripe of another color.
pub fn Picture.striped_share(self, pattern_id: Str) -> F64 {
  [tag] = @tags.filter(tag => tag.starts_with("<pattern id=\"{pattern_id}\""))
    else panic("a pattern is defined once")
  stripe = after(tag, "/>")
  if attribute(stripe, "fill") == attribute(tag, "fill") { return 0 }
  number(stripe, "width") / number(tag, "width")
}

pub fn Picture.is_within_its_page(self) -> Bool {
  (width, height) = (number(@tags[0], "width"), number(@tags[0], "height"))
  attribute(@tags[0], "viewBox") == "0 0 {width} {height}"
    and @words.all(words => 0 < words.x < width and 0 < words.y < height)
    and @rects.all(
      rect => 0 < rect.x
        and rect.x + rect.width < width
        and 0 < rect.y
        and rect.y + rect.height < height
    )
}

// The words that are level with `row` and under `column`.
pub fn Picture.cell(self, row: Str, column: Str) -> Text {
  (x, y) = (@find(column).x, @find(row).y)
  [found] = @words.filter(words => words.x == x and words.y == y) else panic("a cell has one text")
  found.text
}

// The texts on each line, from the one with `first` to the one before `next`.
pub fn Picture.lines_between(self, first: Str, next: Str) -> List<List<Words>> {
  (top, bottom) = (@find(first).y, @find(next).y)
  var lines = List<List<Words>>()
  for words in @words.filter(words => top <= words.y < bottom).sorted_by(w => (w.y, w.x)) {
    if lines.last()?.first()?.y != words.y { lines.push([]) }
    lines[lines.size - 1].push(words)
  }

  lines
}

fn Picture.tag_of(self, text: Str) -> Text {
  @tags.first_where(tag => tag.ends_with(">{text}</text>")) else panic("it should say {text}")
}

// Where `text` ends, if each of its characters is as wide as its font is high.
pub fn Picture.furthest_end(self, text: Str) -> F64 {
  tag = @tag_of(text)
  number(tag, "x")
    + if tag.contains(" textLength=") {
      number(tag, "textLength")
    } else {
      number(tag, "font-size") * F64(text.char_count())
    }
}

// Where `text` is cut off, however wide its characters are.
pub fn Picture.clipped_at(self, text: Str) -> F64 {
  id = after(attribute(@tag_of(text), "clip-path"), "#").trim_suffix(")")
  [clip] = @tags.filter(tag => tag.starts_with("<clipPath id=\"{id}\""))
    else panic("a clip is defined once")
  number(clip, "width")
}
