# Notes

## Open questions
- **A member chose a circle of one. Do they get a second friend?** The spec asks for a second friend wherever a member depends on one person, and also that a circle never outgrows the member's number. The number wins, and the coordinator's board shows that they depend on one person.
- **Who introduces the first visitor?** Nobody is familiar yet, so the coordinator does it in person and records it. Until then the member is offered to nobody, and the board says so.
- **Who introduces a third?** The service arranges joint visits only for a second friend. The coordinator records any others, up to the member's number.
- **What is "most overdue for their own wishes"?** Days late, as a share of the gap that the member asked for. A week late on a weekly wish comes before ten days late on a monthly one.

## Rules that must always hold
1. Nobody is sent to a member alone before being introduced to them.
2. A member's circle never grows beyond the number they chose.
3. An unanswered door never counts as a visit, and always creates a follow-up for the coordinator.
4. Nobody is sent to a member who'd prefer not to see them, or on a day that isn't one of their good days.
5. A volunteer who asks gets the most overdue member whom they could visit.
6. Only coordinators see or change a member's wishes, and only coordinators and the member's own circle see an address.
