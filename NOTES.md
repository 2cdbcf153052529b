# Notes

## Open questions about the spec
- **Does an owner count as their own neighbor?** An owner's turbines shade each other too. Here that
  is part of the reported loss, so an owner can appear in their own list of those to blame.
- **Does a deal force the setting?** Here it doesn't. The turbine's owner keeps control of its table,
  and a broken promise simply earns nothing.
- **Who may join?** Here anyone who can reach the service may. Nothing stops one person from opening
  several accounts, to hold more land or to pay themselves.

## What must always hold
1. My turbine is never slowed by one that stands downwind of it, or level with it.
2. The losses blamed on individual neighbors add up exactly to the loss that I'm shown.
3. A deal pays only for the hours when the promised setting was really used, and for all of those.
4. I'm only bound by a deal that I agreed to, and what I pay is what my neighbor gets.
5. Nobody else can change my plots, my turbines or their settings.
6. Each day is played and paid once, and its report never changes.
7. Nobody else sees my reports, and only its two parties see a deal.
