// A chart, written as the fragment of a link.
import codec
import json
import ./chart { Chart }

pub const fragment_prefix = "sea="

pub fn fragment_for(chart: Chart) -> Text { fragment_prefix + codec.base64_url(json.encode(chart)) }

// This is none for a link that's damaged, or that breaks any of a chart's limits.
pub fn chart_in(fragment: Str) -> Chart? {
  bytes =
    try codec.from_base64_exact(try fragment.strip_prefix(fragment_prefix), codec.base64_url_safe)
  json.try_decode<Chart>(try bytes.utf8())
}
