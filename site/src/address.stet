// The page's address, which ends in "#chart=" and a code when it's a link to a chart.
import browser
import router
import ./generator { Recipe }
import ./link

const fragment_name = "chart"

var origin = window.origin
live page = router.url.cut('#').0

pub live has_code = router.fragment().cut('=').0 == fragment_name
pub live chart = if @has_code { link.read(router.fragment().cut('=').1 else "") } else { none }
pub live is_bad_link = @has_code and @chart is none

pub fn link_to(recipe: Recipe) -> Text { "{@origin}{@page}#{fragment_name}={link.code_of(recipe)}" }

// This adds no step to the history, so Back doesn't open the link again.
pub fn drop_code() {
  if not @has_code { return }

  // An Href can't begin with two slashes or have a backslash, though the page's address may.
  same =
    Href.on_this_site("/." + @page.replace("\\", "%5C")) else panic("It's a path on this site.")
  router.replace(same)
}

// Whether the page was reloaded or gone back to, and not opened anew.
pub fn is_revisit() -> Bool {
  router.arrival == :loaded and window.performance.get_entries_by_type("navigation").any(entry => {
    entry.as<PerformanceNavigationTiming>()?.type is some(:reload | :back_forward)
  })
}
