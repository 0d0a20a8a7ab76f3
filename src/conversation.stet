// The conversation with the player, in whole lines: the questions, and what each reply does.
part of play

fn Session.take_your_turn(edit self) {
  loop {
    line = ask(commands.prompt(@game.flash.betting, you))
    has_moved = @obey(line) catch problem {
      Console.print(match problem {
        commands.Mistake(mistake) => mistake.message
        Refusal(refusal) => commands.explain(refusal)
      })

      false
    }

    if has_moved { return }
  }
}

// Returns whether the line ended the player's turn.
fn Session.obey(edit self, line: Str) -> Bool {
  // The player's move is the one that they typed, and quitting drops out.
  claim before Betting.act(_, action) {
    last commands.parse(typed, _, seat) returned command
      and typed == line
      and seat == you
      and (command == :act(action) or (command is :quit and action is :drop))
  }

  // Asking is free: it uses up no turn, no chips and no random numbers.
  claim if last commands.parse returned command and command is :odds | :query(_) {
    identical(self, old self) and (fails or not result)
  }

  command = commands.parse(line, @game.flash.betting, you)
  match command {
    :act(action) => @game.act(action)
    // The others finish the flash, so that the pot is still paid.
    :quit => {
      @game.act(:drop)
      @has_quit = true
    }
    :map => @show_ring()
    :odds => @show_odds()
    :query(query) => Console.print(@answer(query))
  }

  command is :act(_) | :quit
}

fn Session.wants_another(self) -> Bool {
  // A blank line means yes, and nothing else does.
  claim if succeeds {
    last io.read_stdin_line returned typed
      and result == (typed is some(line) and line.utf8_lossy().is_blank())
  }

  loop {
    line = ask("\nPress Enter for the next flash, or type quit.")
    reply = commands.parse_between_flashes(line) catch mistake {
      Console.print(mistake.message)
      continue
    }

    match reply {
      :deal => return true
      :quit => return false
      :query(query) => Console.print(@answer(query))
    }
  }
}

// The end of the input counts as quitting.
fn ask(question: Str) -> Text {
  Console.print(question)
  line = io.read_stdin_line(system.no_limit) else return "quit"
  line.utf8_lossy()
}

fn Session.answer(self, query: Query) -> Text {
  match query {
    :review(request) => review.answer(request, @reviews)
    :tells => @tally.report()
    :help => help.text
  }
}

fn Session.your_view(self) -> View {
  claim result.seat == you and identical(result, @game.flash.view(you))

  @game.flash.view(you)
}

fn Session.show_ring(self) {
  claim before chart.ring(view) { identical(view, @your_view()) }

  Console.print(chart.ring(@your_view()))
}

fn Session.show_odds(self) {
  claim before chart.odds_table(view) { identical(view, @your_view()) }

  Console.print(chart.odds_table(@your_view()))
}
