// What the page says about plants, and about things that can't be done.
import ../rules/host { Species }
import ../sim/game { Refusal }

pub table name(species: Species) -> Str {
  :clover     => "Clover"
  :thyme      => "Thyme"
  :nettle     => "Nettle"
  :daisy      => "Daisy"
  :cornflower => "Cornflower"
  :orchid     => "Fragrant orchid"
  :tussock    => "Tussock"
  :hawthorn   => "Hawthorn"
}

// What a plant is good for, in the game.
pub table virtue(species: Species) -> Str {
  :clover     => "Plenty of sap, and a good scent. A sound stepping stone."
  :thyme      => "The strongest scent, but little sap. A lure that soon dies."
  :nettle     => "The most sap, but hardly any scent. It funds a long leap."
  :daisy      => "A faint scent, and a modest meal."
  :cornflower => "A fair scent, and a modest meal that's quickly drunk."
  :orchid     => "A strong scent, and little sap. If one is drained, the game is lost."
  :tussock    => "No sap and no scent. It catches every scent within eight inches."
  :hawthorn   => "The far hedge. One coil on it ends the crossing."
}

pub fn excuse(refusal: Refusal) -> Str {
  match refusal {
    :blocked(:edge) => "That's outside the meadow."
    :blocked(:brook) => "It's too wet there."
    :blocked(:neighbor) => "That's too close to another plant."
    :held => "The vine has hold of that one."
    :deep_rooted => "The hedge is too deeply rooted to move."
    :needs_fungus => "An orchid can't be moved. It needs the fungus in its soil."
    :used_up => "You have none of those left."
    :nothing_there => "There's no stem to snip there."
    :game_over => "This crossing is over."
  }
}
