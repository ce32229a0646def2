// The colors of the cells, in each palette that a terminal may have.
import colors { ColorSupport }
import ./orchard
import ./samples { keys_of }
import ./screens { Looks, cell_on_map, paired_in }
import ./view
import ./window { Window }

with view

// Returns the style that a terminal with this palette is sent for a run of text.
fn style_on(palette: ColorSupport, run: tui.Run) -> tui.Style {
  sent = tui.format_runs([run], palette)
  codes = sent.strip_prefix("\x1b[") else return tui.Style {}
  tui.Style {}.after_codes(codes.cut('m').0)
}

fn runs_of(frame: tui.Frame) -> List<tui.Run> { frame.runs().flat_map(row => row) }

test "roads, bruises and molds can be seen on a terminal with 16 colors" {
  var window = Window.new(1)
  _ = window.press("sss")
  mark = each(":", "~", "%")
  runs = runs_of(window.frame()).filter(run => run.text.contains(mark))
  expect not runs.is_empty()
  for run in runs {
    style = style_on(:ansi16, run)
    expect style.background == :usual or style.color != style.background
  }
}

test "every mark stands out from its cell, however many colors the terminal has" (
  number: u32,
  moves: u8,
  waits: u8,
) {
  var window = Window.new(number)
  solution = orchard.pick(number).solution
  _ = window.press(keys_of(solution[..moves % (solution.size + 1)]) + ".".repeat(waits / 2))
  round = runs_of(window.frame())
  window.app.toggle_map()
  for run in round + runs_of(window.frame()) {
    if run.text.is_blank() or run.style.background == :usual { continue }
    expect stands_out_in_16_colors(style_on(:ansi16, run))
    expect contrast(style_on(:ansi256, run)) >= 1.5
    expect contrast(style_on(:true_color, run)) >= 1.5
  }
}

test "the nest can be seen in the shadow at the peach's rim" {
  var window = Window.new(1)
  _ = window.press("wwwwwwaaaaaaaa")
  runs = runs_of(window.frame()).filter(run => run.text.contains("#"))
  expect runs.size > 1 and runs.all(run => contrast(run.style) >= 1.5)
}

// Each terminal has its own shades of these, and many show a bold color as its bright form.
fn stands_out_in_16_colors(style: tui.Style) -> Bool {
  (ink, paper) = (index_of(style.color), index_of(style.background))
  ink != paper and not (style.bold and ink + 8 == paper)
}

fn index_of(color: tui.Color) -> Int {
  if color is :numbered(index) { return index }
  named: [tui.Color; 8] = [:black, :red, :green, :yellow, :blue, :magenta, :cyan, :white]
  named.find(color) else panic("it isn't one of the 16")
}

// The ratio that WCAG defines, from 1 for colors that are equally light to 21 for black on white.
fn contrast(style: tui.Style) -> F64 {
  (ink, paper) = (luminance(style.color) + 0.05, luminance(style.background) + 0.05)
  max(ink / paper, paper / ink)
}

fn luminance(color: tui.Color) -> F64 {
  light = channels_of(color).map(channel => colors.srgb_to_linear(F64(channel) / 255.0))
  0.2126 * light[0] + 0.7152 * light[1] + 0.0722 * light[2]
}

fn channels_of(color: tui.Color) -> [u8; 3] {
  levels: [u8; 6] = [0, 95, 135, 175, 215, 255]
  match color {
    :rgb(red, green, blue) => [red, green, blue]
    :numbered(index) if index >= 232 => [8 + 10 * (index - 232); 3]
    :numbered(index) if index >= 16 => {
      cube = Int(index) - 16
      [levels[cube / 36], levels[cube / 6 % 6], levels[cube % 6]]
    }
    else => panic("its shade is up to the terminal")
  }
}

test "the molds have four colors in every palette, and a spore's is nearest to its own colony's" {
  var window = Window.new()
  _ = window.press("mssddd s")
  frame = window.frame()
  molds = each(
    Mold.all.filter_map(mold => found_on_map(frame, window.app.game, mold)),
    Mold.all.filter_map(mold => paired_in(frame, mold)),
  )
  expect molds.map(looks => looks.spore.text + looks.colony.text)
    == ["*1%%", "*2&&", "*3@@", "*4XX"]

  for own in molds {
    for rival in molds.filter(looks => looks != own) {
      for palette in [ColorSupport.ansi16, :ansi256, :true_color] {
        expect style_on(palette, own.colony).background
          != style_on(palette, rival.colony).background
        expect style_on(palette, own.spore).background != style_on(palette, rival.spore).background
      }

      expect background_gap(own.spore, own.colony) < background_gap(own.spore, rival.colony)
    }
  }
}

// Reads them from a loose spore and a colony on the flat map.
fn found_on_map(frame: tui.Frame, game: Game, mold: Mold) -> Looks? {
  spore = try game.spores.first_where(loose => loose.mold == mold)
  colony = try game.peach.cells.find(:mold(mold))
  Looks { spore: cell_on_map(frame, spore.spot), colony: cell_on_map(frame, colony) }
}

// The square of the distance between two backgrounds, on a terminal with all colors.
fn background_gap(one: tui.Run, other: tui.Run) -> Int {
  (first, second) = (style_on(:true_color, one), style_on(:true_color, other))
  (from, to) = (channels_of(first.background), channels_of(second.background))
  [0, 1, 2].sum(channel => (Int(from[channel]) - to[channel]).pow(2))
}
