# maya tom 23 09:12
Hi Tom,

I started moving ternbakery.example over to you last week, and the dashboard still says "pending".

Is the domain still locked at the old registrar?

Will our email keep working while the transfer goes through? All our wholesale orders arrive that way.

# tom maya 22 11:40 1
Hi Maya, sorry for the wait. My answers are below.
@ old registrar? = No, it was unlocked the day you asked.
@ arrive that way. = The website will stay up. I need to check the mail records with Northgate.

# tom priya 22 11:58
Hello,

Our customer's transfer of ternbakery.example has been pending for eight days.

Why is the transfer being held?

Are the existing MX records copied over, or do we have to enter them again?

# priya tom 20 15:05 3
Dear Tom,

Thank you for contacting Northgate. Please see my comments in your message below.
@ being held? = The registry rejected the authorisation code, which had expired.

# tom maya 20 16:31 4
Maya, see below from the registrar. Could you get a fresh authorisation code from your old provider?

# maya tom 19 08:20 5
The new code is in your secure form now.

I also see that my card was charged twice, 14.00 each time. Can you refund the second charge?

# tom maya 19 10:02 6
Got the code, thank you. I'll resubmit the transfer today.

I have passed the double charge to our billing team.

# tom priya 19 10:24 4
Priya, I have resubmitted the transfer with a new code.

# priya tom 16 14:47 8
Dear Tom,

The new code was accepted, but the owner's details were changed recently, which has triggered a 60-day hold.

I will ask our compliance team to review the hold within three working days.

# maya tom 15 07:55 7
Tom, the domain expires at the end of next month and I'm getting nervous.

What happens if it expires while the transfer is still pending?

# tom priya 14 09:33 9
Thanks, Priya. Can the owner waive the hold herself?

# maya tom 12 18:10 2
Bringing this one back to the top, because I still don't know about our email.

# priya tom 11 13:26 11
Dear Tom,

Please see below.
@ hold herself? = She can, by signing our waiver form and sending proof of identity.

# tom maya 10 09:08 10
Maya, there is a way forward. Northgate need a signed waiver and a copy of your ID. Could you send me both?
@ still pending? = There is usually a grace period, though I don't know how long it is at your old provider.

# maya tom 9 20:41 14
The signed waiver is attached. My passport is away being renewed, so I'll send a scan of my driving licence by the weekend.

# tom priya 8 08:49 13
Priya, here is the signed waiver, with ID to follow. Is a driving licence acceptable as proof of identity?

# priya tom 6 16:15 16
Dear Tom,

Yes, a driving licence is fine if both sides are shown.

Once we have it, we will release the domain within 24 hours.

# maya tom 4 07:37 6
I've just had my card statement, and both charges are still on it.

# tom maya 3 12:03 18
Sorry, Maya. I'll chase billing and confirm the refund date tomorrow.

# maya tom 1 17:52 19
Your auto-reply says that you're now on leave. Who is looking after this while you're away?
