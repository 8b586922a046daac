// The player's best results, which are saved in the browser.
import json { Json }
import ./firings { Firing }

pub data Best { coins: Int = 0, stars: Int = 0 }
pub Best is Json

// The keys are the firings' names.
pub data Records { bests: Map<Text, Best> = Map() }
pub Records is Json

pub fn Records.best(self, firing: Firing) -> Best { @bests.get(firing.name) else Best {} }

pub fn Records.add(edit self, firing: Firing, coins: Int, stars: Int) {
  claim @best(firing).coins == max(coins, old @best(firing).coins)
  claim @best(firing).stars == max(stars, old @best(firing).stars)
  claim every other in Firing.all { other == firing or @best(other) == (old self).best(other) }

  // A bad morning never costs the player a record.
  claim every name, was in old @bests {
    @bests.get(name) is some(now) and now.coins >= was.coins and now.stars >= was.stars
  }

  before = copy @best(firing)
  @bests[firing.name] = Best { coins: max(coins, before.coins), stars: max(stars, before.stars) }
}

// The first firing that the player has yet to empty, or the last if they've emptied them all.
pub fn Records.next_to_play(self) -> Firing {
  Firing.all.first_where(firing => @best(firing).stars == 0) else :great_fair
}
