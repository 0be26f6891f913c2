// The field guide: a note on the plant under the pointer, and a dialog about the whole game.
import widgets/dialog
import widgets/shortcuts
import ../report { Specimen }
import ../rules/host { Species }
import ../session
import ./keys
import ./words

table latin(species: Species) -> Str {
  :clover     => "Trifolium pratense"
  :thyme      => "Thymus serpyllum"
  :nettle     => "Urtica dioica"
  :daisy      => "Leucanthemum vulgare"
  :cornflower => "Centaurea cyanus"
  :orchid     => "Gymnadenia conopsea"
  :tussock    => "Deschampsia cespitosa"
  :hawthorn   => "Crataegus monogyna"
}

table lore(species: Species) -> Str {
  :clover     => "Dodder once ruined whole fields of it, by hiding among its seed."
  :thyme      => "Common dodder is Cuscuta epithymum, which means “upon thyme”."
  :nettle     => "It's the favorite host of greater dodder, Cuscuta europaea."
  :daisy      => "Each white “petal” is a whole flower."
  :cornflower => "Its showy outer florets are sterile, and only advertise."
  :orchid     => "Its scent is strongest at dusk, for the moths."
  :tussock    => "Tufted hair-grass. Dodder can't live on grass."
  :hawthorn   => "“Haw” is an old word for a hedge."
}

pub view FieldNote(specimen: Specimen) {
  species = specimen.species

  <aside class="panel note">
    <Name species={species}/>
    " "
    <p>{condition(specimen)}</p>
    " "
    <p class="lore">{lore(species)}</p>
  </aside>
}

fn condition(specimen: Specimen) -> Text {
  if specimen.species == :tussock { return "No sap. It catches any scent within eight inches." }
  if specimen.sap == 0 { return "Drained. It has nothing more to give." }
  if specimen.is_held {
    return "In the vine's grip, with {specimen.sap} of its {specimen.species.sap} sap left."
  }

  "Free, with {specimen.sap} sap and a scent of {specimen.species.scent}."
}

view Name(species: Species) {
  <h3>
    <span class="kind-{species.name}">{words.name(species)}</span> " " <i>{latin(species)}</i>
  </h3>
}

view Entry(species: Species, children: view()) {
  <div><Name species={species}/><p>{words.virtue(species)}</p>children()</div>
}

pub view Guide() {
  <dialog.Dialog class="guide" aria-label="Field guide" on.close={session.set_reading(false)}>
    // Otherwise the focus goes to the first control, and the guide opens at its end.
    <h2 tabindex="-1" autofocus={true}>"Dodder " <i>"Cuscuta"</i></h2>
    <p>
      "A dodder seedling sniffs out a host, winds round it, and lets its own root die. "
      "From then on, it has only what it can take."
    </p>
    <ul>
      <li>
        "A tip heads for the strongest scent that reaches it. With none, it winds in circles."
      </li>
      <li>
        "Each coil drains its plant and buds more tips. A plant that's held gives off no scent."
      </li>
      <li>
        "A tip is fed by the coils behind it, along unbroken stem. When they're empty, it stops."
      </li>
      <li>
        "Get one tip to the hedge before too many flowers have died. "
        "The limit is a third of the number that the meadow began with, rounded down."
      </li>
      <li>"Every drained flower counts, including your seedlings and the vine's first host."</li>
      <li>
        "Drag to fan the breeze. A click or tap with the fan sends a gust from the hedge, however "
        "quick it is. Nothing blows while it's paused."
      </li>
      <li>"If a press is refused, a message says why, and the rest of that drag does nothing."</li>
      <li>
        "From Meadow 2 on, the vine sleeps while you arrange things. Press “Wake the vine”, or G. "
        "If the meadow opened by itself and you press nothing, it wakes after ten seconds."
      </li>
    </ul>
    <h2>"Its hosts"</h2>
    <div class="hosts">
      for species in Species.all {
        if species is :orchid | :tussock { continue }
        <Entry species={species}/>
      }
    </div>
    <h2>"What to protect, and how"</h2>
    <div class="entries">
      <Entry species={:orchid}>
        <p class="lore">
          "An orchid of chalk grassland, whose pink spike smells sweetest at dusk. "
          "Only a long-tongued moth or butterfly can reach the nectar in its slender spurs. "
          "Its seed is as fine as dust, and can't grow without a fungus to feed it."
        </p>
        <p>
          "Meadows 2 and 3 have one, 4 and 5 have two, and later ones have three. "
          "It counts as a flower, and can't be planted or moved. "
          "A crossing in which one was gripped gets two stars at most, even if it was freed."
        </p>
        <p>
          "To free one, snip anywhere on it: inside its ring, or where the note names it. "
          "That costs one snip, and cuts at the middle of the ring, even if a stem is nearer. "
          "The orchid keeps the sap that it has left, but another tip can grip it. "
          "No other plant can be freed. While one is held, the advice warns you, even in a pause."
        </p>
      </Entry>
      <Entry species={:tussock}>
        <p class="lore">
          "Tufted hair-grass builds dense tussocks in damp meadows, under silvery plumes. "
          "Its ribbed leaves are rough with silica, and catch a finger that's drawn down them. "
          "Dodder can't live on grass."
        </p>
        <p>
          "One within seven inches of an orchid hides it. "
          "Choose the tussock and tap inside the orchid's ring, or where the note names it, "
          "or press X there. It lands six inches from the orchid, as near to your tap as there's "
          "room, and is refused if there's none. "
          "Mind that it hides stepping stones and the hedge as well. "
          "Tips pass through it, and it isn't a flower. "
          "A tip can still run into an orchid that's hidden."
        </p>
      </Entry>
    </div>
    <details><summary>"Keys"</summary><shortcuts.Sheet commands={keys.commands}/></details>
    <footer>
      <button on.click={session.ask_to_start_over()}>"Start over"</button>
      <button class="primary" on.click={session.set_reading(false)}>"Back to the meadow"</button>
    </footer>
  </dialog.Dialog>
}
