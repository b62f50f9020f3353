// These ask the server for previews. A scene starts on March 1, 2027.
import server/scenarios { stored_rows }
import ./helpers/accounts { invited, signed_in }
import ./helpers/sales { counts, file_with, gains_in, march_file, problems_in, proposal_for }
import ./helpers/timelines { canceling, give, removing, selling, take_break }
import ./main { play }

with scenarios

test "a preview says what each reader gains, and saves nothing" {
  play(() => {
    _ = invited("ann")
    expect counts(march_file) == (3, 0, 1)
    expect gains_in(march_file)
      == ["ann: None > Basic 2027-12-31, 59", "Bo, Jr.: None > Premium 2027-05-15, 0"]
    expect stored_rows("pieces").is_empty() and stored_rows("names").size == 2
  })
}

test "a preview counts the reader's other pieces and the breaks, but only the new days as used" {
  play(() => {
    give(invited("ann").1, :basic, 20, "2027-02-01")
    take_break("2027-02-10", "2027-02-12")

    // Premium has Feb 5 and 6, and her old piece ends on Feb 25. The new one has the next 3 days.
    file = file_with([
      "ann@example.com,,basic,10,2027-02-01,A", "ANN@example.com,,premium,2,2027-02-05,B",
    ])
    expect gains_in(file) == ["ann: None 2027-02-23 > Basic 2027-03-07, 5"]
  })
}

test "a row is skipped while a piece has its reference, even one that's canceled" {
  play(() => {
    ((_, ann_id), blogger) = (invited("ann"), signed_in("admin"))
    blogger.send(selling(ann_id, "ORD-1001"))
    expect counts(march_file) == (2, 1, 1) and gains_in(march_file).size == 1
    expect counts(march_file.replace("ORD-1001", "ord-1001")) == (3, 0, 1)
    blogger.send(canceling(ann_id, 0, 306))
    expect counts(march_file) == (2, 1, 1)
    blogger.send(removing(ann_id, 0))
    expect counts(march_file) == (3, 0, 1)
  })
}

test "a reference with another reader, tier, length or start is a problem" {
  play(() => {
    signed_in("admin").send(selling(invited("ann").1, "A"))
    _ = invited("bo")
    file = file_with([
      "bo@example.com,,basic,365,2027-01-01,A",
      "ann@example.com,,premium,365,2027-01-02,A",
      "cy@example.com,,basic,30,2027-03-01,B",
      "CY@example.com,Cy,BASIC,30,2027-03-01,B",
      "cy@example.com,,premium,31,2027-03-02,B",
      "di@example.com,,gold,30,2027-03-01,B",
      "cy@example.com,,gold,30,2027-03-01,C",
      "cy@example.com,,basic,1,2027-03-01,C",
    ])
    expect problems_in(file) == [
      "2: A is already on one of ann's pieces, which is for another reader.",
      "3: A is already on one of ann's pieces, which is Basic and starts on 2027-01-01.",
      "6: B is already on row 4, which is Basic and has 30 days and starts on 2027-03-01.",
      "7: Tier is “gold”. Enter Basic or Premium.",
      "7: B is already on row 4, which is for another reader.",
      "8: Tier is “gold”. Enter Basic or Premium.",
      "9: C is already on row 8, which has 30 days.",
    ]
  })
}

test "a new reader has the first name given for their address, or else the part before the @" {
  play(() => {
    file = file_with([
      "cy@example.com,,basic,1,2027-03-01,A",
      "di.b@example.com, ,basic,1,2027-03-01,B",
      "CY@example.com,Cy,basic,1,2027-03-01,A",
      "cy@example.com,Cyrus,basic,1,2027-03-01,C",
      "Admin@example.com,Me,basic,1,2027-03-01,D",
    ])
    expect counts(file) == (4, 1, 2)
    expect proposal_for(file).gains.map(gain => gain.name) == ["Cy", "di.b", "The blogger"]
  })
}
