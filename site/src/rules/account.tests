import ./game { Pick }

test "the account gives away nothing that a closed rival's guests have eaten or shivered" {
  played = Game(Pick { pond: :mirror, team: :real, heat: 5 })
  expect account_at(played, :afternoon) == Account { in_halos: 300 }

  // The five heats add up to 29, and are each burned four times.
  expect account_at(played, :rush) == Account { in_halos: 184, charted: 116 }
  expect account_at(played, :chill)
    == Account { in_halos: 10, with_shut_rivals: 144, eaten: 30, charted: 116 }

  // Inter has 2 tiles left and Padfield 16, and Padfield's six guests have shivered.
  expect account_at(played, :reopening) == Account { in_halos: 18, eaten: 160, charted: 122 }
  expect account_at(played, :full_time) == Account { charted: 300 }
}

test "roots are in the account from the afternoon to full time" {
  played = Game(Pick { pond: :frost, team: :real, heat: 8, roots: [2, 0, 0, 0, 6] })
  expect account_at(played, :afternoon) == Account { in_halos: 308 }
  expect account_at(played, :full_time) == Account { charted: 308 }
}
