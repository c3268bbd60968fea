// The stall during the morning, with one customer at it.
import icons { Icon }
import ../drawing/pot { Pot, glaze_at }
import ../drawing/scenery { Scenery }
import ../game
import ../rules/morning { Morning }
import ../start_over
import ../visit
import ./customers { customer_at }
import ./shaping
import ./stand { Stand }
import ./tools { Tools }
import ./visitor { Visitor }
import ./wheel { Wheel, WheelHead, frame }

pub view Stall(morning: Morning) {
  <main class="stall">
    <header>
      <h1>"The Vase You Remember"</h1>
      <p class="progress">
        <b>{morning.time_at(game.turn)}</b>
        " Customer {game.turn + 1} of {morning.customers()}"
      </p>
      <button class="plain" on.click={start_over.ask()}>"Start over"</button>
    </header>
    <Scenery progress={F64(game.turn) / F64(morning.customers())}/>
    <Visitor
      customer={customer_at(morning.seed, morning.arrival_at(game.turn))}
      is_back={morning.miss?.back_at == game.turn}
      has_declined={visit.has_declined}
      is_served={visit.phase == :thanking}
    />
    <div class="stage"><div><Stage morning={morning}/></div></div>
    <div class="counter"></div>
    <section class="panel" aria-label="What to do">
      <Panel has_chance={morning.miss is none}/>
    </section>
  </main>
}

view Stage(morning: Morning) {
  match visit.phase {
    :asking | :paused(_) | :showing(_) => {
      vase = if visit.phase is :showing(_) { some(morning.shown_at(game.turn)) } else { none }
      <Stand vase={vase} glaze={glaze_at(morning.arrival_at(game.turn))}/>
    }
    :shaping => <Wheel/>
    :thanking => <svg class="finished" viewBox={frame} role="img" aria-label="Your copy">
      <WheelHead/>
      <g class="sold"><Pot vase={shaping.shape} glaze={:wet_clay}/></g>
    </svg>
  }
}

view Panel(has_chance: Bool) {
  match visit.phase {
    :asking => {
      <h2>"Ready to look?"</h2>
      <p>
        "The cloth comes off for {visit.glimpse.ms() / 1000} seconds. After that, it's all from memory."
      </p>
      <button class="primary" autofocus on.click={visit.ask_to_look()}>
        <Icon name={icons.eye}/>"Show me"
      </button>
    }
    :paused(_) | :showing(_) => {
      <h2>"Look closely…"</h2>
      <p>"How tall is it? Where does it swell, and where does it narrow?"</p>
      <Fuse/>
    }
    :shaping => {
      <h2 class="roomy-only">"Now make it"</h2>
      <Tools/>
      <div class="endings">
        if has_chance {
          <button disabled={not shaping.is_untouched} on.click={game.send_away()}>
            "I missed it"
          </button>
        }
        <button class="primary" disabled={shaping.is_untouched} on.click={game.hand_over()}>
          "Hand it over"
        </button>
      </div>
    }
    :thanking => {
      <h2>"Sold!"</h2>
      <p>"It's off to be fired and glazed."</p>
    }
  }
}

// The bar reads the look's own clock, since an animation would run on behind a hidden tab.
view Fuse() {
  var left = visit.look_left()

  task burn {
    restart on visit.phase

    loop {
      @left = visit.look_left()
      if visit.phase is not :showing(_) { return }
      _ = await Window.next_frame()
    }
  }

  <div class="fuse">
    <div style.width="{100.0 * F64(@left.ms()) / F64(visit.glimpse.ms())}%"></div>
  </div>
}
