// The figures: where the crumbs are, how the living veins grade, and what each piece lives on.
import ../rules/census
import ../rules/eyelets { count_eyelets, graded }
import ../state/keeper

const most_pieces_listed = 4

pub view Ledger() {
  live eyelets = count_eyelets(keeper.dish.mold.widths)

  <section>
    <dl class="figures">
      <div>
        <dt>"Crumbs served"</dt><dd id="served">{keeper.dish.flour.served.with_commas()}</dd>
      </div>
      <div>
        <dt>"On the dish"</dt><dd id="uneaten">{keeper.dish.flour.on_dish().with_commas()}</dd>
      </div>
      <div><dt>"Eaten"</dt><dd id="eaten">{keeper.dish.flour.eaten.with_commas()}</dd></div>
    </dl>
    if keeper.mood != :absent {
      <div class="line">
        <div id="grade"><span>{graded(@eyelets)}</span></div>
        <small>"In the living veins"</small>
      </div>
      <Pieces/>
    }
  </section>
}

view Pieces() {
  live pieces = census.pieces(keeper.dish)
  live unlisted = @pieces.size - most_pieces_listed

  <ul id="pieces" aria-label="Pieces of mold">
    for index, piece in @pieces key index {
      if index < most_pieces_listed {
        <li class="line">
          <span>"{piece_name(index, @pieces.size)} "</span>
          <small>{reserves_in_words(piece.hours_in_reserve())}</small>
        </li>
      }
    }
    if @unlisted > 0 {
      <li class="hint">"and {@unlisted.with_noun("smaller piece", "smaller pieces")}"</li>
    }
  </ul>
}

table piece_name(index: Int, count: Int) -> Str {
  _ | 1 => "All in one piece"
  0 | _ => "Largest piece"
  _ | _ => "Severed piece"
}

fn reserves_in_words(hours: Int) -> Text {
  if hours < 1 { return "Starving" }
  if hours >= 72 { return "Reserves for {hours / 24} days" }
  "Reserves for {hours.with_noun("hour", "hours")}"
}

expect [0, 1, 71, 72].map(reserves_in_words)
  == ["Starving", "Reserves for 1 hour", "Reserves for 71 hours", "Reserves for 3 days"]
