// How a tally is printed for the minutes.

part of quorum

// A line for the minutes, such as "Ayes 3, noes 3: lost on the chair's casting vote".
Tally is Shown {
  fn text(self) -> Text {
    claim result.bytes == @minuted_counts() + @minuted_decision()

    ayes = side_text(@ayes, @ayes_by_proxy)
    noes = side_text(@noes, @noes_by_proxy)
    abstentions = if @abstentions == 0 { "" } else { ", abstentions {@abstentions}" }
    verdict = match @outcome {
      :carried => "carried"
      :lost => "lost"
      :tied => "tied"
      :void(:below_floor) => "void, as voters, tellers and chair are below the floor"
      :void(:no_quorum) => "void, as there is no quorum"
    }

    casting = if @casting_vote is none { "" } else { " on the chair's casting vote" }
    needed = if @requirement is some(special) and @outcome is not :void(_) {
      "; {special}"
    } else {
      ""
    }

    mark = if @is_quorum_presumed { " (quorum presumed)" } else { "" }
    "Ayes {ayes}, noes {noes}{abstentions}: {verdict}{casting}{needed}{mark}"
  }
}

fn side_text(votes: Size, by_proxy: Size) -> Text {
  claim result.bytes == minuted_side(votes, by_proxy)

  if by_proxy == 0 { "{votes}" } else { "{votes} ({by_proxy} by proxy)" }
}

// As in "ayes needed 40 (at least 2/3 of 60 voting)".
Requirement is Shown {
  fn text(self) -> Text {
    claim result.bytes == @minuted()

    base = match @majority.base {
      :voting => "voting"
      :present => "present"
      :all_members => "on the roll"
    }

    "ayes needed {@ayes_needed} ({@majority.share} of {@base_size} {base})"
  }
}

Share is Shown {
  fn text(self) -> Text {
    match self {
      :at_least(numerator, denominator) => "at least {numerator}/{denominator}"
      :more_than(numerator, denominator) => "more than {numerator}/{denominator}"
    }
  }
}
