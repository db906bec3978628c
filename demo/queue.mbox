From ann@example.org Mon Jan  4 00:00:00 2027
From: Ann Lee <ann@example.org>
Date: 4 Jan 2027 09:00 +0000
Subject: Moving the job queue to Postgres
Message-ID: <1@example.org>

Hi all,

I propose that we move the job queue from Redis to Postgres. We lost
jobs twice last quarter, both times during a failover. One database
would also mean one thing to back up.

The migration should take about a week. We do not need any downtime
for it. I would like to start on the 18th.

-- 
Ann, platform team

From bob@example.org Mon Jan  4 00:00:00 2027
From: Bob Okafor <bob@example.org>
Date: 4 Jan 2027 09:40 +0000
Subject: Re: Moving the job queue to Postgres
Message-ID: <2@example.org>
In-Reply-To: <1@example.org>
References: <1@example.org>

On 4 Jan 2027, Ann Lee wrote:
> I propose that we move the job queue from Redis
> to Postgres.

Can Postgres keep up? We peak at 4,000 jobs a second, and the primary
is already busy at month end.

> The migration should take about a week.

Closer to three, I think. The billing workers talk to Redis directly.

From ann@example.org Mon Jan  4 00:00:00 2027
From: Ann Lee <ann@example.org>
Date: 4 Jan 2027 11:15 +0000
Subject: Re: Moving the job queue to Postgres
Message-ID: <3@example.org>
In-Reply-To: <2@example.org>
References: <1@example.org> <2@example.org>

On 4 Jan 2027, Bob Okafor wrote:
>> I propose that we move the job queue from Redis to Postgres.
>
> Can Postgres keep up? We peak at 4,000 jobs a second, and the
> primary is already busy at month end.

I measured 11,000 a second on the staging box, with this:

    SELECT id FROM jobs ORDER BY run_at
    FOR UPDATE SKIP LOCKED LIMIT 50;

> The billing workers talk to Redis directly.

I had missed those. Who owns them now?

From carla@example.org Mon Jan  4 00:00:00 2027
From: Carla Ruiz <carla@example.org>
Date: 4 Jan 2027 12:02 +0000
Subject: Re: Moving the job queue to Postgres
Message-ID: <4@example.org>
In-Reply-To: <1@example.org>
References: <1@example.org>

Ann Lee writes:
> The migration should take about a week. We do need downtime for it.

Then support has to warn customers at least five days ahead.

From ann@example.org Mon Jan  4 00:00:00 2027
From: Ann Lee <ann@example.org>
Date: 4 Jan 2027 12:10 +0000
Subject: Re: Moving the job queue to Postgres
Message-ID: <5@example.org>
In-Reply-To: <4@example.org>
References: <1@example.org> <4@example.org>

> Then support has to warn customers at least five days ahead.

No need. I said that we do *not* need downtime. Both queues run side by
side until the old one is empty.

From dev@example.org Mon Jan  4 00:00:00 2027
From: Dev Patel <dev@example.org>
Date: 4 Jan 2027 14:30 +0000
Subject: Re: Moving the job queue to Postgres
Message-ID: <6@example.org>
In-Reply-To: <3@example.org>
References: <1@example.org> <2@example.org> <3@example.org>

I own the billing workers, and can port them in two days.

On 4 Jan 2027, Ann Lee wrote:
> On 4 Jan 2027, Bob Okafor wrote:
> >> I propose that we move the job queue from Redis to Postgres.
> >
> > Can Postgres keep up? We peak at 4,000 jobs a second, and the
> > primary is already busy at month end.
>
> I measured 11,000 a second on the staging box, with this:
>
>     SELECT id FROM jobs ORDER BY run_at
>     FOR UPDATE SKIP LOCKED LIMIT 50;
>
> > The billing workers talk to Redis directly.
>
> I had missed those. Who owns them now?

From bob@example.org Mon Jan  4 00:00:00 2027
From: Bob Okafor <bob@example.org>
Date: 4 Jan 2027 15:05 +0000
Subject: Re: Moving the job queue to Postgres
Message-ID: <7@example.org>
In-Reply-To: <3@example.org>
References: <1@example.org> <2@example.org> <3@example.org>

> I measured 11,000 a second on the staging box, with this:

That settles it for me, as long as vacuum keeps up.

From eva@example.org Mon Jan  4 00:00:00 2027
From: Eva Berg <eva@example.org>
Date: 5 Jan 2027 08:20 +0000
Subject: Re: Moving the job queue to Postgres
Message-ID: <8@example.org>
In-Reply-To: <1@example.org>
References: <1@example.org>

Approved, provided that there is a way back.

-----Original Message-----
From: Ann Lee
Sent: Monday, January 4, 2027 9:00 AM
Subject: Moving the job queue to Postgres

Hi all,

I propose that we move the job queue from Redis to Postgres. We lost
jobs twice last quarter, both times during a failover. One database
would also mean one thing to back up.

The migration should take about a week. We do not need any downtime
for it. I would like to start on the 18th.

-- 
Ann, platform team

From femi@example.org Mon Jan  4 00:00:00 2027
From: Femi Ade <femi@example.org>
Date: 5 Jan 2027 10:45 +0000
Subject: Re: Moving the job queue to Postgres
Message-ID: <10@example.org>
In-Reply-To: <9@example.org>
References: <9@example.org>

> Off the list: has anyone told the data team? They read from that queue.

I have now, and they are happy to move.

> I would like to start on the 18th.

The 18th is a holiday in the US. Make it the 19th?

From ann@example.org Mon Jan  4 00:00:00 2027
From: Ann Lee <ann@example.org>
Date: 5 Jan 2027 11:00 +0000
Subject: Re: Moving the job queue to Postgres
Message-ID: <11@example.org>
In-Reply-To: <10@example.org>
References: <9@example.org> <10@example.org>

> > I would like to start on the 18th.
>
> The 18th is a holiday in the US. Make it the 19th?

The 19th it is. Thanks, everyone.
