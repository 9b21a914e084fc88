fn gold_on(turn: Int) -> Capture? { Capture { side: :gold, turn } }
fn violet_on(turn: Int) -> Capture? { Capture { side: :violet, turn } }

expect effect_of(:gold, none, gold_on(5)) == :takes(5)
expect effect_of(:gold, gold_on(6), gold_on(5)) == :takes(5)
expect effect_of(:gold, violet_on(4), gold_on(5)) == :takes(5)
expect effect_of(:gold, gold_on(5), gold_on(5)) is none
expect effect_of(:violet, gold_on(5), none) == :saves
expect effect_of(:violet, gold_on(5), gold_on(6)) == :delays(6)
expect effect_of(:violet, gold_on(5), gold_on(5)) is none
expect effect_of(:violet, none, none) is none
