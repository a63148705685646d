# Notes

## Open questions
- Should a 408 or a 5xx get its three tries even if it asks for a wait that a call hasn't time for, such as a 503 with `Retry-After: 30`? The ticket gives those statuses three tries, and only speaks of waits on a 429. For now the wait is respected, so the command stops at once, with exit 3.

## Rules that must always hold
1. Every day of my trip has enough data, on a network that my phone supports, within what the plan allows abroad.
2. I never rely on data after it has expired.
3. I'm never offered a top-up without its base plan.
4. I have a card for every plan, and every card fits my phone.
5. Nothing that keeps these rules and README.md's limits on waiting is cheaper than what I'm offered, at the prices that were listed or quoted. So at those prices, I never pay more than with `--no-going-back`.
6. Every price that I'm shown has just been reconfirmed. If one changed, the choice was worked out again.
7. The bill has exactly what the sheet tells me to use, and all of it is sold by the provider that it names.
8. A date counts more than once only when I cross a border on it.
9. Nothing that the command prints shows the query of a provider's address.
10. Whenever my top-ups are activated, every day has enough data, in all and abroad, and their timing never makes me pay more.
11. When I go back to a plan, it's still on its card and in date, and I rely on no more data than I left in it or top up, in all and abroad.
12. I pay for a plan once for each time that I activate it, however often I go back to it.
13. My sheet has every day of each outing, and every day of the stay that I don't spend wholly away, in the order that I travel them.
14. Once a price has been quoted, I never pay more because a catalog still lists an older one.
15. Steady prices and a provider that's only briefly busy end in a sale, and one that's always busy ends in a refusal.
16. Being quicker never makes my trip dearer.

## Other rules that a user would notice
- Both providers speak the API in README.md, and top-ups expire with their base plan.
- Everything is bought at the counter on the day of the sale, so a plan that counts from its purchase counts from then. A leg can't begin before that day.
- Dates are calendar days, with no time zones. A plan's first day counts whole, and so do days between legs.
- Legs may come in any order and leave gaps, and one-day legs with one date stay in the order that they're typed. Unless one is an outing from the other, two may share only the day of a crossing. That day needs each leg's full daily use, and she may change plans at the border.
- A leg that begins after another's first day and ends before its last is an outing from that stay. She's in the stay just before it and just after it, on the same dates, unless she goes straight on from one outing to the next. Each of those rows needs its leg's full daily use, and counts toward the limit on a trip's data. An outing can't have outings.
- Two legs in one country that follow each other and share a day are refused, since the day would count twice. They may share it if a leg in another country comes between them. That goes for outings too, so one in its stay's own country is only accepted if she comes to it from another outing and goes straight on to a third.
- A refusal names each leg in double quotes, letter for letter as it was typed, and never a piece of a stay.
- She changes plans within a day only at a border. So a day in one country is served by one plan and its top-ups.
- For the limits on waiting, a plan would work abroad wherever it has a network abroad for her phone, even if its limit abroad is used up. Each side of a border on the day of a crossing counts by itself, and a plan doesn't wait on days between legs.
- A plan that needs no new card stays on the card in use, if that's its provider's and free. Otherwise it takes that provider's free card with the highest number. A card is only bought for it if none is free. `--has-card` gives her one card, even if it names a provider twice.
- If she ends up with several cards from a provider, the sheet numbers those in the order that she gets them, with `--no-going-back` too. Her own is card 1, even if she never uses it. Every change of card has its step.
- Each time that a plan begins to wait, that row first tells her to keep its card, and when she next uses it. The row on which she goes back gives all the data that's left before that row's top-ups.
- A gigabyte is 1,000 MB. A day takes 1 MB to 1,000 GB, and a trip at most a million GB. A price is 0 to 10,000,000, with at most two decimals.
- A country that's in both of a plan's zones counts as home, unless the phone only has a band of the network abroad.
- Of two choices with one price, the one with fewer plans wins, and then the one that goes back fewer times. If going back gains nothing, the choice is the same as with `--no-going-back`.
- A plan's top-ups are timed over the days that it serves. Each day, she first activates any top-ups that work abroad and that the limit abroad calls for. If data is still short, she activates those that don't work abroad, and only when they're all gone, more that do. One that doesn't work abroad, and that this puts on a day abroad, moves back to that plan's last day at home before it. If the plan has no such day, it stays. The timing doesn't change what's bought.
- Everything on the bill has its id after its name, as in `Extra [roam]`, and so do the sheet's plans and top-ups. If both providers have one name, each gets its letter, as in `Aurora [b]`.
- The bill has the plans in the order that they're activated. All of a plan's top-ups come straight after it, even those for after she goes back.
- Both providers have to price in one currency. One provider's outage stops the sale.
- An item has one real price, however often it's listed. Its quote, whether it rose, fell or held, counts in place of every price that has been listed or billed for it up to then, under every plan. A price that a catalog first shows on a later reading is newer, and stands until the next quote.
- If the bill holds, but something on it was listed at another price too, the choice is worked out again from the same reading and reconfirmed, with no message.
- If a quote differs from the bill, the change is reported once for that item, both catalogs are read again, and the whole new bill is reconfirmed. That goes on for as many items as the catalogs have wrong. The command gives up after 20 rounds in which all that changed had changed before, or was new since the first reading.
- Only the prices on the bill are reconfirmed, so a fall in another price counts only once its catalog shows it.
- A call, for a price or for a catalog's document, has three tries of 5 seconds each, and 20 seconds in all. It's tried again after a 408, a 429 that doesn't say how long to wait, or any status from 500 to 599. So it is if it can't connect, times out or its reply breaks off. Any other status, a refused certificate or a damaged document ends it at once. Redirects aren't followed.
- A 429 whose `Retry-After` has a number of seconds, even 0, or a date, doesn't count as a try. The call waits that long, and at least a quarter of a second. Meanwhile no new call to that provider begins, so that none can take its turn. A `Retry-After` on a 408 or a 5xx is obeyed too, but that try counts.
- A wait that would take a call past its 20 seconds, or a catalog past its two minutes, isn't begun. The command stops at once, with exit 3.
- A catalog has two minutes in all, and is read up to three times if a link has gone or its pages don't agree.
- One damaged document refuses the whole catalog. So does one id on two kinds of card, or on two top-ups that differ in their data or in working abroad. Bands in other countries aren't read, and nor are the top-ups of a plan that has no network in the trip's countries.
