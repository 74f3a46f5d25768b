// Tells the gardener why an order wasn't carried out.
import widgets/toasts
import ../rules/bed { Refusal }
import ./controls { Order }

pub fn tell(refusal: Refusal, order: Order) { toasts.show(explain(refusal, order), duration: 3s) }

table explain(refusal: Refusal, order: Order) -> Str {
  :too_many_plants  | :put_back => "The bed is full, so it can't go back."
  :plant_in_the_way | :put_back => "Another plant is too close, so it can't go back."
  :stone_in_the_way | :put_back => "A stone is in the way, so it can't go back."
  :too_many_stones  | :put_back => "The bed can't hold any more stones, so it can't go back."
  :roots_in_the_way | :put_back => "Roots are in the way, so it can't go back."
  :too_many_plants  | _         => "The bed is full. Pull up a plant to make room."
  :plant_in_the_way | _         => "That's too close to another plant."
  :stone_in_the_way | _         => "A seed can't be sown in a stone."
  :too_many_stones  | _         => "The bed can't hold any more stones."
  :roots_in_the_way | _         => "Roots are in the way. Try bare soil."
}
