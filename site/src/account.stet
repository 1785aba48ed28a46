// The five figures that say where a tower's floors went.
import ./logbook { Account }
import ./town { Side }

pub view AccountFigures(account: Account, side: Side, title: Str) {
  <div class="account {side.name}" role="group" aria-label={title}>
    <h3>{title}</h3>
    <dl>
      <Figure label="Built" floors={account.built}/>
      <Figure label="Room left" floors={account.room}/>
      <Figure label="Wasted" floors={account.wasted}/>
      <Figure label="Taken" floors={account.taken}/>
      <Figure label="Given up" floors={account.given_up}/>
    </dl>
  </div>
}

view Figure(label: Str, floors: Int) {
  <div><dt>{label}</dt><dd>{floors}</dd></div>
}
