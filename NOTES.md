# Notes

## Rules that must always hold
1. Every day of my trip has enough data, in all and abroad, on a network that my phone supports. That counts only the top-ups that I've activated by then, and only what I left in a plan that I go back to.
2. I never rely on data after it has expired, even in a plan that has been waiting.
3. I'm never offered a top-up without its base plan.
4. I have a card for every plan, and every card fits my phone. A plan that I go back to is still on its card.
5. Nothing that keeps these rules and README.md's limits on waiting is cheaper than what I'm offered, at the prices that were listed or quoted. So I never pay more than with `--no-going-back`, and never more because of when my top-ups are activated, because a catalog still lists a price that's older than a quote, or to make the search quicker.
6. Every price that I'm shown has just been reconfirmed. If one changed, the choice was worked out again.
7. The bill has exactly what the sheet tells me to use, and all of it is sold by the provider that it names. I pay for a plan once for each time that I activate it, however often I go back to it.
8. My sheet has every day of each leg, in the order that I travel them, except the days of a stay that I spend wholly on an outing. A date counts more than once only when I cross a border on it.
9. Nothing that the command prints shows the query of a provider's address.
10. Steady prices and a provider that's only briefly busy end in a sale, and one that's always busy ends in a refusal.

## Other rules that a user would notice

### The trip
- Dates are calendar days, with no time zones. A plan's first day counts whole, and so do days between legs.
- Everything is bought on the day of the sale, so a plan that counts from its purchase counts from then.
- Legs may come in any order and leave gaps, and one-day legs with one date stay in the order that they're typed.
- The day of a crossing needs each leg's full daily use. She changes plans within a day only at a border, so a day in one country is served by one plan and its top-ups.
- Two legs in one country may share a day only if a leg in another country comes between them. So an outing in its stay's own country is only accepted if she comes to it from another outing and goes straight on to a third.
- A gigabyte is 1,000 MB. A day takes 1 MB to 1,000 GB, and all of a trip's rows together at most a million GB.
- A refusal names each leg in double quotes, letter for letter as it was typed, and never a piece of a stay.

### The choice
- A country that's in both of a plan's zones counts as home, unless the phone only has a band of the network abroad.
- For the limits on waiting, a plan would work abroad wherever it has a network abroad for her phone, even if its limit abroad is used up. Each side of a border on the day of a crossing counts by itself, and a plan doesn't wait on days between legs.
- Of two choices with one price, the one with fewer plans wins, and then the one that goes back fewer times. If going back gains nothing, she gets the choice that `--no-going-back` gives.
- A plan that needs no new card stays on the card in use, if that's its provider's and free. Otherwise it takes that provider's free card with the highest number. `--has-card` gives her one card, even if it names a provider twice.

### The sheet
- Everything on the bill has its id after its name, as in `Extra [roam]`, and so do the sheet's plans and top-ups. If both providers have one name, each gets its letter, as in `Aurora [b]`.
- The bill has the plans in the order that they're activated. All of a plan's top-ups come straight after it, even those for after she goes back.
- Every change of card has its step. A provider's cards are numbered in the order that she gets them, and her own is card 1, even if she never uses it.
- Each time that a plan begins to wait, that row first tells her to keep its card, and when she next uses it. The row on which she goes back gives all the data that's left before that row's top-ups.
- A plan's top-ups are timed over the days that it serves. Each day, she first activates any top-ups that work abroad and that the limit abroad calls for. If data is still short, she activates those that don't work abroad, and only when they're all gone, more that do. One that doesn't work abroad, and that this puts on a day abroad, moves back to that plan's last day at home before it. If the plan has no such day, it stays.

### Prices
- A price is 0 to 10,000,000, with at most two decimals. Both providers have to price in one currency.
- Only the prices on the bill are reconfirmed, so a fall in another price counts only once its catalog shows it.
- An item has one real price, however often it's listed. Its quote, whether it rose, fell or held, counts in place of every price that has been listed or billed for it up to then, under every plan. A price that a catalog first shows on a later reading is newer, and stands until the next quote.
- If the bill holds, but something on it was listed at another price too, the choice is worked out again from the same reading and reconfirmed, with no message.
- If a quote differs from the bill, the change is reported once for that item, both catalogs are read again, and the whole new bill is reconfirmed. That goes on for as many items as the catalogs have wrong. The command gives up after 20 rounds in which all that changed had changed before, or was new since the first reading.

### Calls to the providers
- A call, for a price or for a catalog's document, has three tries of 5 seconds each, and 20 seconds in all. It's tried again after a 408, a 429 that doesn't say how long to wait, or any status from 500 to 599. It's also tried again if it can't connect, times out or its reply breaks off. Any other status, a refused certificate or a damaged document ends it at once. Redirects aren't followed.
- A 429 whose `Retry-After` has a number of seconds, even 0, or a date, doesn't count as a try. The call waits that long, and at least a quarter of a second. Meanwhile no new call to that provider begins, so that none can take its turn. A `Retry-After` on a 408 or a 5xx is obeyed too, but that try counts.
- A wait that would take a call past its 20 seconds, or a catalog past its two minutes, isn't begun, whether a 408, a 429 or a 5xx asks for it. The command stops at once, with exit 3, even if the call has tries left.
- A catalog has two minutes in all, and is read up to three times if a link has gone or its pages don't agree.
- One provider's outage stops the sale, and one damaged document refuses the whole catalog. So does one id on two kinds of card, or on two top-ups that differ in their data or in working abroad.
- Bands in countries that aren't on the trip aren't read, and nor are the top-ups of a plan that has no network in the trip's countries.
