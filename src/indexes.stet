// The keys by which the store's rows are found. Other proofs know an index only by the claims here.
import time { Date }
import server/store
import ./member { Member }
import ./state { FollowUp }
import ./visit_record { VisitRecord }

// This is counted from 00:00 UTC on a visit's date, so it ends about two days after that day does.
const time_to_report = 72h

pub data MemberIndexes {
  friend: store.Index<Text>,  // those in the circle, and a newcomer on their way into it
  visit: store.Index<Text>,
  visitor: store.Index<(Text, Date)>,
  invited: store.Index<Text>,  // by the host who has yet to answer
  lapses: store.Due,
}

pub MemberIndexes is store.Indexes<Text, Member> {
  fn add_keys(edit self, _id: Text, member: Member) {
    claim every key: Text {
      @visit.has(key) == ((old @visit).has(key) or member.next_visit?.id == key)
    }

    claim every key: Text {
      @invited.has(key)
        == ((old @invited).has(key)
          or (member.next_visit is some(next) and next.is_invitation and next.host == key))
    }

    claim every key: Text {
      @friend.has(key) == ((old @friend).has(key) or member.involves(key))
    }

    claim every key: (Text, Date) {
      @visitor.has(key)
        == ((old @visitor).has(key)
          or (member.next_visit is some(next)
            and next.date == key.1
            and (next.host == key.0 or next.newcomer == key.0)))
    }

    for done, friend in member.circle {
      invariant every key: Text {
        @friend.has(key) == ((old @friend).has(key) or member.circle[..done].has(key))
      }

      @friend.add(friend)
    }

    visit = member.next_visit else return
    @visit.add_unique(visit.id)
    @lapses.add(visit.date.start_of_day() + time_to_report)
    @visitor.add((visit.host, visit.date))
    if visit.is_invitation { @invited.add(visit.host) }
    newcomer = visit.newcomer else return
    @friend.add(newcomer)
    @visitor.add((newcomer, visit.date))
  }
}

pub data PastVisitIndexes {
  member: store.Index<(Text, Date)>,
  visitor: store.Index<(Text, Date)>,
  visited: store.Index<(Text, Date)>,      // by member, with only the visits that took place
  uncanceled: store.Index<(Text, Date)>,   // by visitor
  withdrawn: store.Index<(Text, Date)>,    // by the host who withdrew
  passed_over: store.Index<(Text, Date)>,  // by a host who ignored it, and each date after it
}

pub PastVisitIndexes is store.Indexes<Text, VisitRecord> {
  fn add_keys(edit self, _id: Text, record: VisitRecord) {
    claim every key: (Text, Date) {
      @visited.has(key)
        == ((old @visited).has(key)
          or (record.status is :visited and key == (record.member_id, record.date)))
    }

    claim every key: (Text, Date) {
      @uncanceled.has(key)
        == ((old @uncanceled).has(key)
          or (record.status != :canceled
            and record.date == key.1
            and (record.host == key.0 or record.newcomer == key.0)))
    }

    claim every key: (Text, Date) {
      @withdrawn.has(key)
        == ((old @withdrawn).has(key)
          or (record.host_withdrew() and key == (record.host, record.date)))
    }

    claim every key: (Text, Date) {
      @passed_over.has(key) == ((old @passed_over).has(key) or record.passes_over(key.0, key.1))
    }

    @member.add((record.member_id, record.date))
    @visitor.add((record.host, record.date))
    if record.newcomer is some(newcomer) { @visitor.add((newcomer, record.date)) }
    if record.status is :visited { @visited.add((record.member_id, record.date)) }
    if record.host_withdrew() { @withdrawn.add((record.host, record.date)) }
    dates = record.dates_passed_over()
    for done, date in dates {
      invariant every key: (Text, Date) {
        @passed_over.has(key)
          == ((old @passed_over).has(key) or (key.0 == record.host and dates[..done].has(key.1)))
      }

      @passed_over.add((record.host, date))
    }

    if record.status is :canceled { return }
    @uncanceled.add((record.host, record.date))
    if record.newcomer is some(newcomer) { @uncanceled.add((newcomer, record.date)) }
  }
}

pub data FollowUpIndexes { stage: store.Index<Text> }

pub FollowUpIndexes is store.Indexes<Text, FollowUp> {
  fn add_keys(edit self, _id: Text, follow_up: FollowUp) {
    @stage.add(if follow_up.closed is none { "open" } else { "closed" })
  }
}
