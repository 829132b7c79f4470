// The vessels' names, as they fit on the chart or the floor.
import browser
import page
import widgets/toasts
import ./chart/layout { drawing_order }
import ./rules/units { VesselId }
import ./shortening { Label }
import ./shown

const most_lines = 3

// `width` is in the drawing's own units.
pub type Place = chart | floor(width: Int)

live order = drawing_order(shown.plan)
live vessels = shown.plan.vessels

pub helper fitted(place: Place) {
  var labels = Map<VesselId, Label>()

  // A narrow window has other widths and fonts.
  task refit {
    restart on @order, @vessels

    loop {
      await next_draw()
      @labels = fit(place)
      await Window.wait_for(["resize"])
    }
  }

  // A name is whole until it has been measured.
  pub fn label(id: VesselId) -> Label {
    @labels.get(id) else Label { lines: [shown.plan.vessel(id).name] }
  }

  pub live tallest = @labels.values().map(it => it.lines.size).max() else 1
}

fn fit(place: Place) -> Map<VesselId, Label> {
  (sample, width) = match place {
    :chart =>
      (".vessel-name span", page.rect(".vessel-name div")?.width else panic("there are no lanes"))
    :floor(units) => ("#floor .name", F64(units))
  }

  pen = pen_like(sample)
  names = @order.map(id => Text(@vessels[id].name))
  var found = Map<VesselId, Label>()
  for index, id in @order {
    // In a lane, "out of service" takes a line.
    lines = if place == :chart and not @vessels[id].in_service {
      most_lines - 1
    } else {
      most_lines
    }

    found[id] = shortening.label(names, index, lines, line => pen.measure_text(line).width <= width)
  }

  found
}

// This measures text in the font of the first element that matches.
fn pen_like(selector: Str) -> OffscreenCanvasRenderingContext2D {
  style =
    window.get_computed_style(document.query_selector(selector) else panic("there's no label"))
  pen = OffscreenCanvas(1, 1).get_context("2d") else panic("text can't be measured")
  pen.font =
    ["font-weight", "font-size", "font-family"].map(it => style.get_property_value(it)).join(" ")
  pen
}

// A finger gets no tooltip.
pub fn show_if_tapped(tip: Text?, pointer: PointerEvent) {
  if pointer.touch and tip is some(name) { toasts.show(name) }
}
