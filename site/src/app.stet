import icons { Icon }
import widgets/tooltips
import ./views/map { TownMap }
import ./views/shortlist { Shortlist }

view Page() {
  <main>
    <header>
      <span class="logo"><Icon name={icons.package}/></span>
      <hgroup>
        <h1>"Pickup Point on My Way"</h1>
        <p>"The nearest parcel shop is no use if it's closed whenever you go past."</p>
      </hgroup>
    </header>
    <div class="outputs">
      <TownMap/>
      <Shortlist/>
    </div>
    <tooltips.Tooltips/>
  </main>
}
