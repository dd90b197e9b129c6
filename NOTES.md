# Notes

## Open questions
SPEC.md is a brief, so these were decided without the owner.

1. **Does the exchange price count toward "total charges"?** Taken as yes, which is the safer
   reading for the airline. It's also taken as paid at the sale, so the deposit covers only
   what comes on top of it.
2. **What becomes of an exchange whose core is rejected, or never comes?** It stays open for
   another core until the contract's cutoff date, and is then billed at the outright price.
3. **Which limit comes first, hours or cycles?** That depends on how the part is flown, so each
   contract gives its hours per cycle.
4. **Does extra life earn a credit?** Taken as no, since the spec speaks only of charging. Nor
   does one component's extra life make up for another's shortfall.

## Rules that must always hold
1. One core closes at most one exchange, and no exchange is billed twice.
2. A core closes an exchange only if that contract accepts its model.
3. I never pay more in total than the outright price.
4. Every cent of my deposit either pays a charge or comes back to me.
5. A component's life ends at the first limit that it will reach, and life without records is none.
6. If I send back what I promised, on time, I pay nothing more.
7. I'm not billed outright while my core is waiting for your inspectors.
