// A button on each place where the held section can go.
import ../desk
import ../hand
import ../layout { gap }
import ./preview { target_label }

pub view Landings() {
  for target in hand.open_targets key (target.landing, target.place) {
    node = desk.board.node(target.place)
    is_swap = target.landing == :swap
    <button
      class="plain landing {target.landing.name}"
      class.tall={node.round > 0}
      class.aimed={hand.aimed == target}
      aria-label={target_label(target)}
      style.left="{desk.board.across(if is_swap { node.left() } else { node.right() })}%"
      style.width="{desk.board.across(if is_swap { node.width() } else { gap })}%"
      style.top="{node.y}px"
      on.pointerenter={hand.aim(target)}
      on.pointerleave={hand.aim(none)}
      on.focus={hand.aim(target)}
      on.click={hand.put_down(target)}
    >
      if not is_swap { <span>"+"</span> }
    </button>
  }
}
