// A proposal's − and +, which stay where they are as they're pressed.
import browser
import icons { Icon }
import ../rules/shares
import ../state

// `headroom` is the pixels of space that the screen leaves at its top.
pub view Stepper(name: Str, size: Size, edit headroom: F64, on.adjust: Size) {
  var buttons: HTMLElement? = none

  // A new amount can change the height of all that's above: the forecast, the goal and the
  // passages. So the page scrolls by as much, and headroom makes up for what it can't scroll.
  action step_to(quarters: Size) {
    overlap if running

    element = copy (@buttons else panic("they've been drawn"))
    top = top_of(element)
    on.adjust(quarters)
    await next_draw()
    window.scroll_by(top: top_of(element) - top, behavior: :instant)
    @headroom = max(0.0, @headroom + (top - top_of(element)).round())
  }

  <span class="stepper" on.mount={@buttons = element}>
    <button
      class="icon small"
      aria-label="Less for {name}"
      disabled={size == 0}
      on.click={step_to(shares.less(size))}
    >
      <Icon name={icons.minus}/>
    </button>
    <button
      class="icon small"
      aria-label="More for {name}"
      disabled={size == state.numbering.quarters()}
      on.click={step_to(shares.more(size))}
    >
      <Icon name={icons.plus}/>
    </button>
  </span>
}

fn top_of(element: HTMLElement) -> F64 { element.get_bounding_client_rect().top }
