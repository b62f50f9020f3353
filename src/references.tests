// References that are entered by the form. A scene starts on March 1, 2027.
import calls { Edit }
import tasks
import test_tabs { css }
import server/scenarios { kill, start }
import ../share/piece { Label }
import ./helpers/accounts { invited, signed_in }
import ./helpers/timelines { canceling, give, grant_of, references_of, removing, selling, tallies }
import ./main { play }
import ./pieces

with scenarios, test_tabs

const field = "Reference, which only you see"

test "the blogger sees a reference on its piece, and its reader doesn't" {
  play(() => {
    (ann, ann_id) = invited("ann")
    give(ann_id, :basic, 7, "2027-03-01")
    tab = signed_in("admin").open_tab("/readers/{ann_id}")
    tab.click("Add time")
    tab.type(field, " ORD-1001 ")
    tab.click("Add piece")
    expect tab.texts(css(".pieces small"))
      == ["#2 · Purchase, from Mar 1, 2027", "Ref. ORD-1001", "#1 · Purchase, from Mar 1, 2027"]

    her_tab = ann.open_tab("/")
    expect her_tab.is_visible("37 days granted") and not her_tab.received_text().contains("ORD-")
    expect ann.send(Server.references.of_reader(ann_id)) fails e and e.kind is :forbidden
  })
}

test "a reference that's in use is refused, and the blogger is told whose it is" {
  play(() => {
    ((ann, ann_id), (bo, bo_id), blogger) = (invited("ann"), invited("bo"), signed_in("admin"))
    blogger.send(selling(ann_id, "ORD-1001"))
    tab = blogger.open_tab("/readers/{if each(true, false) { ann_id } else { bo_id }}")
    tab.click("Add time")
    tab.type(field, "ORD-1001")
    tab.click("Add piece")
    expect tab.is_visible("That reference is already on one of ann's pieces.")
    expect tallies(ann).size == 1 and tallies(bo).is_empty()
  })
}

test "a reference is compared exactly, has up to 100 characters, and is for one reader" {
  play(() => {
    ((_, ann_id), (bo, bo_id), blogger) = (invited("ann"), invited("bo"), signed_in("admin"))
    for reference in ["ORD-1", "ord-1", " ", "", "é".repeat(100)] {
      blogger.send(selling(ann_id, reference))
    }

    expect references_of(ann_id) == ["ORD-1", "ord-1", "é".repeat(100)]
    expect blogger.send(selling(bo_id, "x".repeat(101))) fails e and e.field == "reference"
    week = grant_of(:basic, 7, "2027-03-01")
    expect blogger.send(Server.pieces.grant([ann_id, bo_id], week, reference: "ORD-2")) fails e
      and e.field == "reference"
    expect tallies(bo).is_empty()
  })
}

test "only removing a piece frees its reference" {
  play(() => {
    ((_, ann_id), (_, bo_id), blogger) = (invited("ann"), invited("bo"), signed_in("admin"))
    blogger.send(selling(ann_id, "ORD-1001"))
    blogger.send(canceling(ann_id, 0, 306))
    label = Edit.of(Label { source: :purchase, note: "" }, Label { source: :gift, note: "Hi" })
    _ = blogger.send(Server.pieces.relabel(ann_id, 0, label))
    kill()
    start([])
    expect blogger.send(selling(bo_id, "ORD-1001")) fails e and e.field == "reference"
    blogger.send(removing(ann_id, 0))
    blogger.send(selling(bo_id, "ORD-1001"))
    expect references_of(ann_id).is_empty() and references_of(bo_id) == ["ORD-1001"]
  })
}

test "when two bloggers enter one sale at once, it's saved once" {
  play(() => {
    simulate(only: [], () => {
      (ann, ann_id) = invited("ann")
      bloggers = [signed_in("admin"), invited("bo", :blogger).0]
      replies = tasks.map_index(2, i => bloggers[i].post_call(selling(ann_id, "ORD-1001")))
      expect replies.count(reply => reply.status() == 200) == 1 and tallies(ann).size == 1
    })
  })
}
