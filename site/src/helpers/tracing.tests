// A helper for page tests. A Tracing is every element of one child's drawing. It's slow to take,
// but quick to hold against any other drawing on the page.
import test_tabs { BrowserTab, css }

pub const traced_tags: List<Text> = ["path", "g", "circle", "ellipse"]

pub const traced_attributes: List<Text> = [
  "class", "style", "transform", "opacity", "d", "cx", "cy", "r", "rx", "ry", "fill", "stroke",
  "stroke-width", "stroke-linecap", "stroke-linejoin",
]

// The shapes of the nose and the mouth, where the eyes and the mouth are, and all else.
pub type Aspect = features | spacing | rest

// Each check is a selector that one element of a like drawing matches.
pub type Tracing { checks: List<(Aspect, Text)> = [], feature_shapes: Int, other_shapes: Int }

pub fn Tracing.new(tab: BrowserTab, within: Str) -> Tracing {
  (feature_shapes, other_shapes) = count_shapes(tab, within)
  var tracing = Tracing { feature_shapes, other_shapes }
  tracing.add_element(tab, within, ".drawing", :rest)
  tracing
}

fn count_shapes(tab: BrowserTab, within: Str) -> (Int, Int) {
  features = tab.count(css("{within} .nose *, {within} .mouth *"))
  (features, tab.count(css("{within} .drawing *")) - features)
}

fn Tracing.add_element(edit self, tab: BrowserTab, within: Str, path: Str, aspect: Aspect) {
  element = "{within} {path}"
  class = tab.attribute(css(element), "class") else ""
  tag = traced_tags.first_where(name => tab.count(css("{element}:is({name})")) == 1)
    else panic("its tag is in traced_tags")

  var check = "{path}:is({tag})"
  for name in traced_attributes {
    filter = match tab.attribute(css(element), name) {
      some(value) => "[{name}='{value}']"
      none => ":not([{name}])"
    }

    if name == "transform" and class is "eye" | "mouth" {
      @checks.push((:spacing, "{path}{filter}"))
    } else {
      check += filter
    }
  }

  @checks.push((aspect, check))
  inner = if class is "nose" | "mouth" { Aspect.features } else { aspect }
  for number in 1..=tab.count(css("{element} > *")) {
    @add_element(tab, within, "{path} > :nth-child({number})", inner)
  }
}

// The ways in which the child who is drawn there differs from the one who was traced.
pub fn Tracing.differences(self, tab: BrowserTab, within: Str) -> List<Aspect> {
  (feature_shapes, other_shapes) = count_shapes(tab, within)
  Aspect.all.filter(aspect => {
    selectors = @checks.filter(check => check.0 == aspect).map(check => "{within} {check.1}")
    tab.count(css(selectors.join(", "))) != selectors.size
      or (aspect == :features and feature_shapes != @feature_shapes)
      or (aspect == :rest and other_shapes != @other_shapes)
  })
}
