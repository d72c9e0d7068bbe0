import ../rules/changes { Change, apply }
import ../rules/land { every_spot }
import ../rules/notebook { Notebook }
import ../rules/petition { arrived_petitions }
import ../rules/reserve { plot_with }
import ../rules/takes { Outcome, Request, Take }
import ../rules/years { Year, first_year }
import ./atlas { Atlas, last_county }

// This tries each year from the last, and doesn't use `deadline`.
fn last_reserve_that_works(petition: Petition, county: County) -> Reserve {
  cycle = county.brood(petition.species).rhythm.cycle.years
  for year in reverse first_year..=last_year {
    reserve = Reserve { spot: petition.spot, year }
    plot = plot_with([reserve], county.land, petition.spot)
    if plot.has_stood(petition.year - cycle, petition.year) { return reserve }
  }

  panic("no reserve works")
}

test "every county's petitions are for three broods, far apart, and on both woods and cleared ground" {
  set_time_limit(5m)
  for number in 1..=last_county {
    atlas = Atlas(number)
    (county, asked) = (atlas.without_reserves, atlas.petitions)
    expect asked.size == 3 and Set.of(asked.map(it => it.species)).size == 3
    for petition in asked {
      due = county.brood(petition.species).rhythm.years()
      expect due.filter(year => year / 10 * 10 == petition.decade()) == [petition.year]
      expect petition.decade() < 2040
      expect not county.sings(petition.species, petition.spot, petition.year)
    }

    for spot in every_spot() {
      expect asked.count(it => Reserve { spot, year: 1900 }.covers(it.spot)) <= 1
    }

    reserves = asked.map(it => last_reserve_that_works(it, county))
    expect 1 <= reserves.count(it => county.land[it.spot].is_wooded(it.year)) <= 2
  }
}

fn after(take notebook: Notebook, changes: [Change], atlas: Atlas) -> Notebook {
  for change in changes { apply(edit notebook, change, atlas.without_reserves) }
  notebook
}

fn outcomes(notebook: Notebook, atlas: Atlas) -> List<Outcome> {
  county = atlas.without_reserves.with_reserves(notebook.reserves)
  arrived_petitions(atlas.petitions, notebook).map(petition => {
    outcome = petition.judge(Request.petition(petition).takes(notebook).last() else never, county)
    expect petition.is_granted(county, notebook) == (outcome == :success)
    outcome
  })
}

test "in every county, the fund just grants all three petitions, and a year later is too late" {
  set_time_limit(5m)
  for number in 1..=last_county {
    atlas = Atlas(number)
    var notebook = Notebook {}
    for brood in atlas.without_reserves.broods {
      notebook.entry(brood.species).heard = brood.rhythm.years()
      notebook.entry(brood.species).guess = brood.rhythm.cycle
    }

    takes =
      atlas.petitions.map(it => Change.record(:petition(it), Take { spot: it.spot, year: it.year }))
    notebook = after(notebook, takes, atlas)
    expect outcomes(notebook, atlas) == [:woods_too_young, :woods_too_young, :woods_too_young]

    reserves = atlas.petitions.map(it => last_reserve_that_works(it, atlas.without_reserves))
    notebook = after(notebook, reserves.map(it => Change.found(it)), atlas)
    expect notebook.reserves == reserves and 5 <= notebook.money_left() <= 10
    expect outcomes(notebook, atlas) == [:success, :success, :success]

    for late, reserve in reserves {
      later = Reserve { ..reserve, year: Year(reserve.year + 1) }
      delayed = after(notebook, [:give_up(reserve), :found(later)], atlas)
      expect delayed.reserves.has(later)
      expect outcomes(delayed, atlas)
        == List.filled_by(3, i => if i == late { Outcome.woods_too_young } else { :success })
    }
  }
}
