# Notes

## Open questions about the spec
- **What date will a document bear that hasn't been issued yet?** A plan assumes the day that it
  arrives. The resident records the real date on delivery, and the plan is then made again.
- **Must a mailed proof stay valid while the office holds it?** It's taken to need to be valid only
  on the day of the application, as the spec says.
- **What does a refusal rule out?** By default, that combination of proofs for that procedure. The
  resident can say instead that it rules out the whole procedure, or nothing.
- **Who vouches for editors?** An administrator appoints them. They're then trusted to say which
  documents their agency issues.

## Rules that must always hold
1. I'm never sent to an office with a proof that I won't have in hand that day, or that will have
   expired or be too old for that office.
2. An original that I've mailed to one office isn't used at another until it has come back.
3. I'm never told that there's certainly no route when there is one. When I'm given no route, I'm
   told which proofs are missing, and they're enough to open one.
4. I'm not sent back with an application that was refused, unless I say that it's worth another try.
5. Only I can change my case. Only I and the caseworkers whom I've invited, and not removed, see it.
6. Only an agency's own editors change what it asks for.
