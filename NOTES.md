# Notes

## Open questions
- **What do the providers' APIs look like?** The spec names none, so both speak the one in README.md. A real provider would need its own reader beside src/provider.stet.
- **May she go back to a plan that she has left?** We read "a sequence, one plan at a time" as no. On France, Switzerland, France, a French plan that she leaves for a Swiss one is over, and its data is lost, even if it has days left.
- **Should one provider's outage stop the sale?** It does, since the other's best may not be the cheapest.

## Rules that must always hold
1. Every day of my trip has enough data, on a network that my phone supports, within what the plan allows abroad.
2. I never rely on data after it has expired.
3. I'm never offered a top-up without its base plan.
4. I have a card for every plan, and every card fits my phone.
5. No sequence of plans that keeps these rules is cheaper than the one that I'm offered.
6. Every price that I'm shown has just been reconfirmed. If one changed, the choice was worked out again.
