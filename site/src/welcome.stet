// What a visitor sees: what the app is for, and the way in.
import ../../share/crystal { Crystal, Hold }
import ../../share/pools { Point }
import ../../share/temperature { Temperature }
import ./crystal_drawing { CrystalDrawing }
import ./sign_in { SignInForm }

pub view Welcome() {
  <main class="flow welcome">
    <div class="stack">
      <hgroup>
        <h1>"Rings in the Glaze"</h1>
        <p>
          "Pool your test tiles, see how fast each glaze's crystals grow, and sketch the rings before you fire."
        </p>
      </hgroup>
      <SignInForm/>
      <p class="muted">"New here? Ask a host for an invitation."</p>
    </div>
    <div class="illustration" aria-hidden="true">
      <CrystalDrawing crystal={illustration()} colorant={:cobalt}/>
    </div>
  </main>
}

// A made-up firing, which goes back and forth between a hot hold and a cool one.
fn illustration() -> Crystal {
  hot = Temperature { degrees: 1100, scale: :celsius }
  cool = Temperature { degrees: 1020, scale: :celsius }
  minutes = [80, 50, 45, 30, 25, 20, 15, 60]
  crystal.predict(
    [Point { heat: cool.heat(), rate: 4_000 }, Point { heat: hot.heat(), rate: 12_000 }],
    List.filled_by(minutes.size, id => Hold {
      id,
      temperature: if id % 2 == 0 { hot } else { cool },
      minutes: minutes[id],
    }),
  )
}
