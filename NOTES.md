# Notes

## Open questions
- **What do the providers' APIs look like?** The spec names none, so both speak the one in README.md. A real provider would need its own reader beside src/provider.stet.
- **May she go back to a plan that she has left?** We read "a sequence, one plan at a time" as no. On France, Switzerland, France, a French plan that she leaves for a Swiss one is over, and its data is lost, even if it has days left. With a 20.00 month in France and a 3.00 day in Switzerland, she pays 43.00 where going back would cost 23.00.
- **May she change plans in the middle of a day?** Only at a border. So five days of 600 MB take five 1 GB plans where three would do, and a day of 1,200 MB is refused if no plan and its top-ups hold that much.
- **May she buy a plan later, on the way?** Everything is bought at the counter, since only today's price can be reconfirmed. So a cheap week that counts from its purchase is of no use for a stay that begins in nine days.
- **Should prices that aren't on the bill be reconfirmed too?** They aren't, since that takes a call for each. So if a rival plan's price has fallen and its catalog doesn't show that yet, she's offered the dearer one. And a catalog that's wrong about many prices takes a round for each plan that looks cheapest.
- **Is it a mistake if two legs in one country share a day?** It's taken as a crossing, so that day gets both legs' data, and a one-day leg that's typed twice counts twice. Refusing it would catch the slip.
- **Should one provider's outage stop the sale?** It does, since the other's best may not be the cheapest.

## Rules that must always hold
1. Every day of my trip has enough data, on a network that my phone supports, within what the plan allows abroad.
2. I never rely on data after it has expired.
3. I'm never offered a top-up without its base plan.
4. I have a card for every plan, and every card fits my phone.
5. No sequence of plans that keeps these rules is cheaper than the one that I'm offered, at the prices that were listed or quoted.
6. Every price that I'm shown has just been reconfirmed. If one changed, the choice was worked out again.
7. The bill has exactly what the sheet tells me to use, and all of it is sold by the provider that it names.

## Other rules that a user would notice
- Everything is bought at the counter on the day of the sale, so a plan that counts from its purchase counts from then. A leg can't begin before that day.
- Dates are calendar days, with no time zones. A plan's first day counts whole, and so do days between legs.
- Legs may come in any order and leave gaps, and one-day legs with one date stay in the order that they're typed. Two may share only the day of a crossing. That day needs each leg's full daily use, and she may change plans at the border.
- A day in one country is served by one plan and its top-ups, and is never split between two plans.
- A gigabyte is 1,000 MB. A day takes 1 MB to 1,000 GB, and a trip at most a million GB. A price is 0 to 10,000,000, with at most two decimals.
- A country that's in both of a plan's zones counts as home, unless the phone only has a band of the network abroad.
- Of two choices with one price, the one with fewer plans wins. A top-up is activated on the first day that needs it.
- Everything on the bill has its id after its name, as in `Extra [roam]`, and so do the sheet's plans and top-ups. If both providers have one name, each gets its letter, as in `Aurora [b]`.
- Both providers have to price in one currency.
- A reconfirmed price overrides the catalog's old one for the rest of the run, whether it rose or fell. Each change is reported, both catalogs are read again, and the whole new bill is reconfirmed. That goes on for as many items as the catalogs have wrong. The command gives up after 20 rounds in which all that changed had changed before, or was new since the first reading. Only what's on the bill is reconfirmed, so a fall in another price counts only once its catalog shows it.
- A call has 5 seconds and is tried three times. Redirects aren't followed. A catalog has two minutes in all, and is read up to three times if a link has gone or its pages don't agree.
- One damaged document refuses the whole catalog. So does one id on two kinds of card, or on two top-ups that differ in their data or in working abroad. Bands in other countries aren't read, and nor are the top-ups of a plan that has no network in the trip's countries.
