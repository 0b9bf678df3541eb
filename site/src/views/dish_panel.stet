// What's beside the dish while there's no paper on it.
import icons { Icon }
import ../rules/dish { pulses_per_day }
import ../rules/geometry { Point }
import ../rules/mood { Mood }
import ../rules/schedule { Pace }
import ../state/keeper
import ../state/paper
import ../state/timelapse
import ../state/tools
import ../state/toolwork
import ./ledger { Ledger }
import ./shelf { Shelf }
import ./toolbox { Toolbox }
import ./your_lace { YourLace }

pub view DishPanel() {
  if keeper.mood == :absent {
    <Vacancy/>
  } else {
    <DayClock/>
    <Condition/>
    <Toolbox/>
  }
  <Shelf/>

  // These come last, since their heights change by themselves and would move any buttons below.
  <YourLace/>
  <Ledger/>
}

view Vacancy() {
  live has_had_mold = keeper.dish.pulses > 0

  <hgroup>
    <p class="eyebrow">
      if @has_had_mold { "Day {keeper.dish.day()}" } else { "Step 3" }
    </p>
    <h2>
      if not @has_had_mold {
        {headline(:absent)}
      } else if keeper.has_silk {
        "Only silk and trails are left"
      } else {
        "Only trails are left"
      }
    </h2>
    <p>
      {if tools.waking is none { advice(:absent) } else { toolbox.hint(:blob) }}
    </p>
  </hgroup>
  <button class="primary" on.click={toolwork.set_down(Point {})}>"Set it in the middle"</button>
  <StencilButton/>
}

view StencilButton(...button) {
  <button ... on.click={paper.lay_down()}>
    <Icon name={icons.scissors}/>"Feed through a stencil"
  </button>
}

view DayClock() {
  live percent = keeper.dish.pulses % pulses_per_day * 100 / pulses_per_day

  <div class="clock">
    <div>
      <p class="eyebrow" role="timer">
        "Day {keeper.dish.day()} · {keeper.dish.hour().zero_pad(2)}:00"
      </p>
      <div class="bar"><div style.width="{@percent}%"></div></div>
    </div>
    <div class="segmented" role="group" aria-label="Pace">
      for pace in Pace.all {
        <button
          aria-label={pace.label}
          data-tip={pace.label}
          aria-pressed={timelapse.schedule.pace == pace}
          on.click={timelapse.set_pace(pace)}
        >
          match pace {
            :paused => <Icon name={icons.pause}/>
            :steady => <Icon name={icons.play}/>
            :fast => <Icon name={icons.fast_forward}/>
          }
        </button>
      }
    </div>
  </div>
}

view Condition() {
  <hgroup class="condition" role="status">
    if timelapse.rest == :too_weak {
      <h2>"Too weak to reach food"</h2>
      <p>
        "Time stands still until you put crumbs right on it, in the shade. It's ringed on the dish. "
        <WakeOffer/>
      </p>
    } else if timelapse.rest == :dozing {
      <h2>"Hungry, and dozing"</h2>
      <p>"Time stands still until you feed it. "<WakeOffer/></p>
    } else if timelapse.schedule.pace == :paused {
      <h2>"Paused"</h2>
      <p>"No time will pass on the dish, even while you're away. You can still tend it."</p>
    } else if timelapse.schedule.is_replaying() {
      <h2>"Catching up"</h2>
      <p>"This is what the mold did while you were away."</p>
    } else {
      <h2>{headline(keeper.mood)}</h2>
      <p>{advice(keeper.mood)}</p>
    }
  </hgroup>
  <StencilButton class.primary={keeper.mood is :fasting | :hungry and timelapse.rest != :too_weak}/>
}

view WakeOffer() {
  "You can also "
  <button class="link" on.click={timelapse.wake_for_a_day()}>"wake it for a day"</button>
  ", but it may starve."
}

table headline(mood: Mood) -> Str {
  :absent    => "Set the mold"
  :searching => "Reaching for food"
  :feeding   => "Feeding and weaving"
  :fasting   => "Living on its reserves"
  :hungry    => "Going hungry"
}

table advice(mood: Mood) -> Str {
  :absent    => "Touch the dish to set down a blob from the jar. It does best close to the flour."
  :searching => "It fans out toward the smell of oats, and takes fresh ground before its old trails."
  :feeding   => "Busy veins thicken, and idle ones are given up. At midnight, its lace goes in the album."
  :fasting   => "There's little left that it can eat. A new stencil would give it a new pattern."
  :hungry    => "Its reserves are nearly gone. Give it plenty of flour, close to its veins."
}
