// Why mold can't be dried, or set down, where the keeper asked.
pub type Refusal = tin_is_full | no_mold_there | off_the_dish | in_a_groove | catching_up
