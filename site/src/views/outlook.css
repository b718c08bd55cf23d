.outlook, ol { display: flex; flex-wrap: wrap; gap: 6px 22px; align-items: center }
.outlook { justify-content: space-between; padding: 9px 16px; border-top: 1px solid var(--border) }

h3 { margin: 0; font-size: 1.08rem }
ol { margin: 0; padding: 0; list-style: none }

li {
  display: flex;
  gap: 8px;
  align-items: center;
  margin: 0;
  font-size: 0.88rem;
  line-height: 1.25;
}

small { display: block; color: var(--muted-foreground); font-size: 0.76rem }
.supernova { color: var(--supernova); font-weight: 600 }

svg { width: 22px; height: 22px }
circle { fill: #262f50 }
path { fill: #f6f3e4 }
.waning { scale: -1 1 }
