// The messages that come and go in the page's corner.
import widgets/toasts
import ./draft { Change, InletRefusal }
import ./inbox
import ./legend { name_field }
import ./world { Refusal, World }

pub fn explain(refusal: Refusal) {
  match refusal {
    :too_many_labels => toasts.show("A plate can have twelve labels.")
    :already_labeled(number) => Window.focus(name_field(number))
    :not_on_offer => toasts.show("That offer has been withdrawn.")
  }
}

pub fn explain_inlet(refusal: InletRefusal) {
  match refusal {
    :no_tissue => toasts.show("An inlet has to be on the sheet, and near some tissue.")
    :in_the_way => toasts.show("Another inlet is in the way.")
  }
}

pub fn say_labels_went() {
  toasts.show("The labels went with the old tree. Undo brings them back.")
}

var offers_shown = 0

// The offer's message shows while the world has one, and its time starts whenever one is made.
pub fn follow_offer(world: World) {
  change = world.offer else return show_offer.stop()
  if replace(edit @offers_shown, world.offers_made) != world.offers_made { show_offer(change) }
}

action show_offer(change: Change) {
  restart if running

  (reason, button) = words_for(change)
  is_taken = await toasts.show_with_button(reason, button)
  inbox.send(if is_taken { :regrow(change) } else { :decline(change) })
}

table words_for(change: Change) -> (Str, Str) {
  :add_inlet(_)    => ("Other vessels got there first.", "Regrow with this inlet")
  :remove_inlet(_) => ("There's an inlet here.", "Regrow without it")
  :erase(_)        => ("Vessels already hold that tissue.", "Erase and regrow")
  :tone_down(_, _) => ("Vessels feed that tissue, and can't get thinner.", "Tone down and regrow")
}
