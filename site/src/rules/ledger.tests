import ./game { Pick }

test "the ledger gives away nothing that a closed rival's guests have eaten or shivered" {
  played = Game(Pick { pond: :mirror, team: :real, heat: 5 })
  expect ledger_at(played, :afternoon) == Ledger { stored: 300 }

  // The five heats add up to 29, and are each burned four times.
  expect ledger_at(played, :rush) == Ledger { stored: 184, charted: 116 }
  expect ledger_at(played, :chill) == Ledger { stored: 10, sealed: 144, eaten: 30, charted: 116 }

  // Inter has 2 tiles left and Padfield 16, and Padfield's six guests have shivered.
  expect ledger_at(played, :reopening) == Ledger { stored: 18, eaten: 160, charted: 122 }
  expect ledger_at(played, :full_time) == Ledger { charted: 300 }
}

test "roots are in the account from the afternoon to full time" {
  played = Game(Pick { pond: :frost, team: :real, heat: 8, roots: [2, 0, 0, 0, 6] })
  expect ledger_at(played, :afternoon) == Ledger { stored: 308 }
  expect ledger_at(played, :full_time) == Ledger { charted: 308 }
}
