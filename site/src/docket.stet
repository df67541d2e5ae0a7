// The card that goes with the room, and says how the chosen order's conditions stand.
import icons { Icon }
import ./game
import ./rules/album { beats }
import ./rules/orders { Condition, Order }

pub view Docket(order: Order) {
  <section class="docket" aria-label="The chosen order">
    <header>
      <h2>{order.title()}</h2>
      if game.ledger.score(order) is some(score) {
        <span class="badge success">"Filled at {score}%"</span>
      }
      <button class="small" on.click={set_aside()}>"Set aside"</button>
    </header>
    <ul>
      for i, condition in order.conditions() key i { <Requirement condition={condition}/> }
    </ul>
    <p role="status">{advice(order)}</p>
  </section>
}

view Requirement(condition: Condition) {
  live is_met = game.fitting.meets(condition)

  <li class.is-met={@is_met}>
    <span role="img" aria-label={if @is_met { "Met" } else { "Not met" }}>
      <Icon name={if @is_met { icons.circle_check } else { icons.circle_dashed }}/>
    </span>
    <span class="wanted">{condition.words()}</span>
    <strong class="figure">{game.fitting.figure_for(condition) else "no pot"}</strong>
  </li>
}

fn advice(order: Order) -> Text {
  if game.place != :home { return "Only a pot that you draw can fill it." }
  pot = game.fitting.pot else return "Draw a pot, and have her nap in it."
  name = "{pot.color.name} pot"
  match game.ledger.holder(pot) {
    some(other) if other != order => "The {name} is {other.title()}, so it can't fill this order."
    some(_) => "The {name} has filled this order. A snugger nap raises the score."
    none if game.visit.activity is :napping(_) => nap_advice(order, name)
    none => "These figures are for the {name}. She has to nap in it."
  }
}

fn nap_advice(order: Order, name: Str) -> Text {
  if not game.fitting.suits(order) {
    return "This nap in the {name} falls short of the conditions."
  }

  if game.ledger.score(order) is some(best) and not beats(game.fitting.support, best) {
    return "This nap in the {name} doesn't beat the score of {best}%."
  }

  // The order takes it in the next frame.
  "This nap in the {name} will do."
}

fn set_aside() {
  game.set_aside()
  Window.focus("room")
}
