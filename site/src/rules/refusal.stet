// Why mold can't be dried, or set down, where the keeper asked.
pub type Refusal = tin_is_full | no_mold_there | off_the_dish | in_a_groove | catching_up

pub table explanation(refusal: Refusal) -> Str {
  :tin_is_full   => "The tin is full. Wake one of its pieces to make room."
  :no_mold_there => "There's no mold there to dry."
  :off_the_dish  => "That's off the edge of the dish."
  :in_a_groove   => "The mold won't settle in the knife's groove. Touch the dish somewhere else."
  :catching_up   => "The mold has to catch up first. Let its time run, and then set the piece down."
}
